// Words the results.

import printf
import unicode
import ./balance { OperatingPoint }
import ./circuit { Circuit, base, emitter, ground }
import ./corners { Corner }
import ./devices { Reading }
import ./extremes { Extremes }
import ./findings { Findings }
import ./load_lines { Estimate }
import ./quantity
import ./ratings { Overload }
import ./regions
import ./solver { Method, Solution }
import ./survey { Survey }
import ./warnings

pub fn results(circuit: Circuit, solution: Solution, surveyed: Survey? = none) -> Text {
  point = solution.point
  var sections: List<Text> = [
    node_table(circuit, point),
    part_table(point.readings),
    transistor_table(point.readings),
    overload_table(point.readings),
    paragraph(warning_lines(circuit, point)),
    paragraph([method_line(solution.method)]),
  ]
  if surveyed is some(found) { sections.append(corner_sections(circuit, found)) }
  sections.filter(section => not section.is_empty()).join("\n")
}

fn node_table(circuit: Circuit, point: OperatingPoint) -> Text {
  var rows = List<List<Text>>()
  for node, name in circuit.node_names {
    if node != ground { rows.push([name, volts(point.voltages[node].float())]) }
  }

  titled_table(["Node", "Voltage"], rows)
}

fn part_table(readings: [Reading]) -> Text {
  var rows = List<List<Text>>()
  for reading in readings {
    if reading.part.device is :transistor(_) { continue }
    rows.push([
      reading.part.name,
      volts(reading.voltage_across()),
      amps(reading.current_through()),
      watts(reading.power()),
    ])
  }

  titled_table(["Part", "Voltage", "Current", "Power"], rows)
}

fn transistor_table(readings: [Reading]) -> Text {
  var rows = List<List<Text>>()
  for reading in readings {
    region = regions.region_of(reading) else continue
    rows.push([
      reading.part.name,
      region.label,
      volts(reading.voltage(base, emitter)),
      volts(reading.voltage_across()),
      amps(reading.pins[base].current),
      amps(reading.current_through()),
      amps(reading.pins[emitter].current),
      watts(reading.power()),
    ])
  }

  titled_table(["Transistor", "Region", "Vbe", "Vce", "Ib", "Ic", "Ie", "Power"], rows)
}

fn overload_table(readings: [Reading]) -> Text {
  var rows = List<List<Text>>()
  for overload in ratings.overloads(readings) {
    rows.push([overload.name, watts(overload.power), watts(overload.rating)])
  }

  titled_table(["Over its rating", "Power", "Rating"], rows)
}

fn warning_lines(circuit: Circuit, point: OperatingPoint) -> List<Text> {
  warnings.about(circuit, point).map(message => "Warning: {message}")
}

fn method_line(method: Method) -> Text {
  match method {
    :direct => "Solved directly."
    :ramped(steps) => "Solved by ramping the supplies in {steps} steps."
    :settled => "Solved by ramping the supplies, and then letting the circuit settle."
    :shunted => "Solved by shunting the junctions, and then easing the shunts away."
  }
}

fn corner_sections(circuit: Circuit, surveyed: Survey) -> List<Text> {
  [
    paragraph(["Over the nominal circuit and {corners.count(circuit)} corners:"]),
    node_extremes_table(circuit, surveyed.extremes),
    part_extremes_table(circuit, surveyed.extremes),
    transistor_extremes_table(circuit, surveyed.extremes),
    paragraph(finding_lines(circuit, surveyed.findings) + surveyed.estimates.map(estimate_line)),
  ]
}

fn node_extremes_table(circuit: Circuit, extremes: Extremes) -> Text {
  var rows = List<List<Text>>()
  for node, span in extremes.nodes {
    if node == ground { continue }
    rows.push([circuit.node_names[node], volts(span.lowest), volts(span.highest)])
  }

  titled_table(["Node", "Lowest", "Highest"], rows)
}

fn part_extremes_table(circuit: Circuit, extremes: Extremes) -> Text {
  var rows = List<List<Text>>()
  for at, part in circuit.parts {
    if part.device is :transistor(_) { continue }
    spans = extremes.parts[at]
    rows.push([
      part.name,
      amps(spans.current.lowest),
      amps(spans.current.highest),
      watts(spans.power.highest),
    ])
  }

  titled_table(["Part", "Lowest current", "Highest current", "Highest power"], rows)
}

fn transistor_extremes_table(circuit: Circuit, extremes: Extremes) -> Text {
  var rows = List<List<Text>>()
  for at, part in circuit.parts {
    if part.device is not :transistor(_) { continue }
    spans = extremes.parts[at]
    rows.push([
      part.name,
      volts(spans.voltage.lowest),
      volts(spans.voltage.highest),
      amps(spans.current.lowest),
      amps(spans.current.highest),
      watts(spans.power.highest),
    ])
  }

  titled_table(
    ["Transistor", "Lowest Vce", "Highest Vce", "Lowest Ic", "Highest Ic", "Highest power"],
    rows,
  )
}

fn finding_lines(circuit: Circuit, findings: Findings) -> List<Text> {
  var lines = List<Text>()
  for at, part in circuit.parts {
    for found in findings.regions[at] {
      lines.push(finding_line(circuit, found.corner, "{part.name}'s region is {found.what.label}"))
    }
  }

  for worst in findings.overloads {
    found = worst else continue
    Overload { name, power, rating } = found.what
    message = "{name} dissipates {power_over_rating(power, rating)}"
    lines.push(finding_line(circuit, found.corner, message))
  }

  for _, first in findings.warnings {
    if first is some(found) { lines.push(finding_line(circuit, found.corner, found.what)) }
  }

  lines
}

fn finding_line(circuit: Circuit, corner: Corner, message: Str) -> Text {
  "At {corners.name(circuit, corner)}: {message}"
}

fn estimate_line(estimate: Estimate) -> Text {
  Estimate { name, power, rating } = estimate
  "Between corners: {name} may dissipate {power_over_rating(power, rating)}"
}

fn power_over_rating(power: F64, rating: F64) -> Text {
  "{watts(power)}, over its rating of {watts(rating)}"
}

// Every section but a table is made here. A name may hold what's unsafe to send to a terminal,
// which this replaces, as `format_table` does in a table.
fn paragraph(lines: [Text]) -> Text {
  lines.map(line => "{printf.replace_control_chars(line)}\n").join("")
}

// The first column holds names. A table without rows is left out.
fn titled_table(titles: List<Text>, rows: List<List<Text>>) -> Text {
  if rows.is_empty() { return "" }
  alignments = List.filled_by(titles.size, i => if i == 0 { unicode.Align.left } else { :right })
  unicode.format_table([titles] + rows, alignments)
}

fn volts(value: F64) -> Text { quantity.format(value, :volts) }
fn amps(value: F64) -> Text { quantity.format(value, :amps) }
fn watts(value: F64) -> Text { quantity.format(value, :watts) }
