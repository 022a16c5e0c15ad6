// What can be found of a scale.
import ./cross_check { Verdict }

// A phantom load is one that a scale went on reading while the yard stood.
pub type Condition = silent | stuck(Int) | phantom(Int) | jumpy | checked(Verdict)

pub fn Condition.is_set_aside(self) -> Bool {
  self is :silent | :stuck(_) | :phantom(_) | :checked(:off(_, _) | :suspect(:spared | :far_off))
}

pub fn Condition.needs_attention(self) -> Bool { self is not :checked(:agrees | :unchecked) }

// `variance` is that of the scale's average, in (kg/h)².
pub data Finding { condition: Condition, variance: F64 }
