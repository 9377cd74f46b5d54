// What can be wrong with a line of the usage file, and how that's worded.
import csv
import ./bill { MonthDays }
import ./prices

pub type Mistake =
  | cut_off
  | not_utf8
  | not_csv(csv.ErrorKind)
  | wrong_header
  | wrong_cell_count
  | no_customer
  | padded_customer
  | zero_in_customer
  | bad_units
  | bad_days(MonthDays)
  | plan_twice(earlier_line: Int)
  | too_many_days(MonthDays)
  | too_many_units

pub fn Mistake.message(self) -> Text {
  match self {
    :cut_off => "the file may have been cut off, and must end with a line break"
    :not_utf8 => "it isn't UTF-8"
    :not_csv(kind) => "{kind.message()}"
    :wrong_header => "the first line must be customer,plan,units,days"
    :wrong_cell_count => "expected four cells: customer,plan,units,days"
    :no_customer => "the customer is empty"
    :padded_customer => "the customer can't start or end with a space or a tab"
    :zero_in_customer => "the customer has a zero byte, so the file may be damaged"
    :bad_units => "units must be a whole number from 0 to {prices.max_units.with_commas()}"
    :bad_days(month_days) => "days must be a whole number from 1 to {month_days}"
    :plan_twice(line) => "this customer has the same plan twice, here and on line {line}"
    :too_many_days(month_days) =>
      "this customer's days add up to more than the month's {month_days}"
    :too_many_units => "this customer's units add up to more than {prices.max_units.with_commas()}"
  }
}

pub data BadLine { line: Int, mistake: Mistake }

// Accounts for the lines of the batches before the one with the mistake.
pub fn BadLine.moved_down(self, lines: Int) -> BadLine {
  BadLine {
    line: @line + lines,
    mistake: if @mistake is :plan_twice(earlier) { :plan_twice(earlier + lines) } else { @mistake },
  }
}
