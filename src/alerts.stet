// What the foreman should look into, in his words.
import time
import ./cross_check { Handling }
import ./findings { Condition }
import ./report { Report, ScaleReport }
import ./scale_log { Reading, ScaleLog, trickle }
import ./yard { Yard }

pub data Alert { is_serious: Bool, text: Text }

// These words follow a scale's name.
pub fn describe(condition: Condition) -> Text {
  match condition {
    :silent => "is silent"
    :stuck(rate) => "is stuck at {(F64(rate) / 1000.0).to_fixed(1)} t/h, and is set aside"
    :phantom(rate) => "read {(F64(rate) / 1000.0).to_fixed(1)} t/h in a stop, and is set aside"
    :jumpy => "jumps about far more than the others"
    :checked(:agrees) => "agrees with the others"
    :checked(:unchecked) => "can't be checked against the others"
    :checked(:off(reading, expected)) => "reads {discrepancy(reading, expected)}, and is set aside"
    :checked(:suspect(:in_use)) => "may be off"
    :checked(:suspect(:spared)) => "may be off, and is set aside"
    :checked(:suspect(:far_off)) => "may be far off, and is set aside"
  }
}

fn discrepancy(reading: Int, expected: Int) -> Text {
  gap = F64((reading - expected).abs())
  direction = if reading > expected { "high" } else { "low" }
  if F64(expected) <= trickle { return "{(gap / 1000.0).to_fixed(0)} t/h {direction}" }
  "{(100.0 * gap / F64(expected)).to_fixed(0)}% {direction}"
}

// The serious ones come first.
pub fn about_yard(site: Yard, latest: Report) -> List<Alert> {
  claim every scale in latest.scales { is_told(result, scale) }

  var found = about_scales(site, latest.scales)
  for at, belt in site.belts {
    if latest.highest_flow(at) is some(flow) and flow * 1000.0 < -trickle {
      found.push(Alert {
        is_serious: false,
        text: "{belt.name} works out below zero: check the scales around it",
      })
    }
  }

  found.sorted_by(alert => not alert.is_serious)
}

// Whether a scale that's set aside now is named by a serious alert.
spec fn is_told(found: [Alert], scale: ScaleReport) -> Bool {
  now = scale.history.last() else return true
  not now.is_set_aside()
    or any alert in found { alert.is_serious and alert.text.contains(scale.name) }
}

fn about_scales(site: Yard, scales: [ScaleReport]) -> List<Alert> {
  claim every scale in scales { is_told(result, scale) }

  var found = List<Alert>()
  for at, scale in scales {
    invariant every done in scales[..at] {
      done.history.last() is some(:checked(:suspect(_))) or is_told(found, done)
    }

    condition = scale.condition()
    if not condition.needs_attention() or condition is :checked(:suspect(_)) { continue }
    text = "{scale.name} on {site.belts[scale.belt].name} {describe(condition)}"
    found.push(Alert { is_serious: condition.is_set_aside(), text })
  }

  if about_suspects(scales, :far_off) is some(alert) { found.push(alert) }
  if about_suspects(scales, :spared) is some(alert) { found.push(alert) }
  if about_suspects(scales, :in_use) is some(alert) { found.push(alert) }
  found
}

fn about_suspects(scales: [ScaleReport], handling: Handling) -> Alert? {
  claim every scale in scales {
    if scale.history.last() == :checked(:suspect(handling)) {
      result is some(alert)
        and alert.is_serious == (handling != :in_use)
        and alert.text.contains(scale.name)
    }
  }

  suspects = scales.filter(scale => scale.history.last() == :checked(:suspect(handling)))
  if suspects.is_empty() { return none }
  names = suspects.map(scale => scale.name)
  outcome = match handling {
    :in_use => "off, so the figures are a compromise"
    :spared => "off, so they're set aside"
    :far_off => "far off, so they're set aside"
  }

  text = "{names.join(" or ")} is {outcome}"
  Alert { is_serious: handling != :in_use, text }
}

pub fn about_log(site: Yard, log: ScaleLog) -> List<Alert> {
  var texts = List<Text>()
  timeout = site.timeout_seconds
  if log.end() is some(end) and log.latest() is some(latest) and end - latest > timeout {
    moment = log.local_time(end)
    texts.push(
      "The log's clock went back from {time.date(moment)} {time.time_of_day(moment)}, so figures may be mixed"
    )
  }

  if log.skipped is some(skipped) {
    texts.push(
      "Skipped {skipped.count.with_noun("log line", "log lines")}. Line {skipped.line_number}: {skipped.damage.message}"
    )
  }

  if not log.strangers.is_empty() {
    texts.push("In the log, but on no belt: {log.strangers.keys().join(", ")}")
  }

  if log.readings.any((_, readings) => is_too_sparse(readings, timeout)) {
    texts.push(
      "Readings come over {timeout}s apart. If that's usual, give the yard a longer timeout"
    )
  }

  texts.map(text => Alert { is_serious: false, text })
}

fn is_too_sparse(readings: [Reading], timeout: Size) -> Bool {
  newest = readings.last() else return false
  middle = readings.last_where(each => each.second < newest.second) else return false
  oldest = readings.last_where(each => each.second < middle.second) else return false
  middle.second - oldest.second > timeout and newest.second - middle.second > timeout
}
