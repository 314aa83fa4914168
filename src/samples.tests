// Reports for the other tests to use.
import ./reports { Report }

pub type Name = b | a
pub type Reset = Int where 0 <= it <= 2
pub type Number = Int where 1 <= it <= 8

// With so few names and numbers, generated reports often repeat and fill each other's gaps.
pub data Sample { machine: Name, generation: Reset, sequence: Number, slot: Name, change: i8 }

pub fn Sample.report(self) -> Report {
  Report {
    machine: @machine.name,
    generation: @generation,
    sequence: @sequence,
    slot: @slot.name,
    change: @change,
  }
}

pub fn report(line: Str) -> Report { reports.parse("{line}\n") else panic("the line is blank") }
