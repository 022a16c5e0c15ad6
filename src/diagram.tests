import ./yard_file

fn sketch(description: Str) -> Text {
  site = yard_file.parse(description)
  drawn = Diagram.new(site, false)
  List
    .filled_by(drawn.rows.size, at => {
      name = match drawn.rows[at] {
        :place(place) => site.places[place].name
        :belt(belt) => site.belts[belt].name
        :gap => ""
      }

      "{drawn.cells[at].map(cell => cell.glyph()).join("")} {name}"
    })
    .join("\n")
}

test "a bypass and two return belts each get a lane, and only join where they meet" {
  drawing = sketch("""
    feed IN
    junction A B C
    product out
    belt a from IN to A takes 1s
    belt b from A to B takes 1s
    belt bypass from A to C takes 1s
    belt c from B to C takes 1s
    belt near from B to A takes 1s
    belt far from C to A takes 1s
    belt done from C to out takes 1s
    """)
  expect drawing == """
                    ╻ IN
                    ┃ a
    ┏━━━━━━━━━┳━━━━━┫ A
    ┃    ┏━━━━┃━━━━━┫ bypass
    ┃    ┃    ┃     ┃ b
    ┃    ┃    ┃     ┃ B
    ┃    ┃    ┗━━━━━┫ near
    ┃    ┃          ┃ c
    ┃    ┗━━━━━━━━━━┫ C
    ┗━━━━━━━━━━━━━━━┫ far
                    ┗ done
    """
}
