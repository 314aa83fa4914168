// Reports for the other tests to use.
import ./reports { Report }

pub type Name = b | a
pub type Reset = Int where 0 <= it <= 2
pub type Number = Int where 1 <= it <= 8

pub type Effect = change(i8) | stocktake(u8) | emptied  // An emptying ignores its sample's slot.

// With so few names and numbers, generated reports often repeat and fill each other's gaps.
pub data Sample { machine: Name, generation: Reset, sequence: Number, slot: Name, effect: Effect }

pub fn Sample.report(self) -> Report {
  Report {
    machine: @machine.name,
    generation: @generation,
    sequence: @sequence,
    effect: match @effect {
      :change(change) => :change(@slot.name, change)
      :stocktake(quantity) => :stocktake(@slot.name, quantity)
      :emptied => :emptied
    },
  }
}

pub fn report(line: Str) -> Report { reports.parse("{line}\n") else panic("the line is blank") }
