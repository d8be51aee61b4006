// Names that the parser accepts together are printed by the real report. What the parser says of
// each name that it refuses is tested in scenario.tests.
import ./report { due_times }
import ./scenario
import ./simulation

// A name for each character that a table changes or leaves out, and the names that those turn into.
fn names_that_print_otherwise() -> List<Text> {
  var found = Set<Text>()
  for code in 0..=0x10ffff {
    name = "job{Char.of(u32(code)) else continue}"
    printed = unicode.format_table([[name]], []).trim()
    if printed != name and name.trim() == name { found.extend([printed, name]) }
  }

  found.keys()
}

test "no two names that are accepted together print as the same bytes" {
  names = names_that_print_otherwise()
  expect names.size > 60
  for lines in ["job NAME all @daily", "job x all @daily\n2027-03-01 00:00 rename x NAME"] {
    for order in [names, names.reversed()] {
      var text = "nodes a\n2027-03-01 00:00 heal\n"
      for name in order {
        longer = "{text}2027-03-01 00:00 {lines.replace("NAME", name)}\n"
        _ = scenario.parse("{longer}2027-03-01 00:01 end") catch _ { continue }
        text = longer
      }

      parsed = scenario.parse("{text}2027-03-01 00:01 end")
      rows =
        due_times(parsed, simulation.run(parsed, 1)).lines().filter(row => row.starts_with("2027"))
      expect rows.size >= 2 and Set.of(rows).size == rows.size
    }
  }

  var nodes = List<List<Text>>()
  for name in names {
    line = "nodes {nodes.map(node => node[0]).join(" ")} {name}"
    _ = scenario.parse("{line}\n2027-03-01 00:01 end") catch _ { continue }
    nodes.push([name])
  }

  expect Set.of(unicode.format_table(nodes, []).lines()).size == nodes.size
}
