// Consecutive customers of the usage file, who are charged and written together.
part joining, packing, proofs/packing

import ./bill { MonthDays, Usage }
import ./changes { Change, Changes, Part }
import ./entry { Entry, blank_entry }
import ./line_marks { LineMarks }
import ./mistakes { BadLine }
import ./names { hash_name }
import ./numerals { byte_of, has_put }
import ./prices
import ./usage { Row, Rows, padding }

// Someone who gets one bill, with their last plan and all of their units and days.
pub type Customer = Entry

// `changes` has the parts of those who changed plans. The other fields are as in `usage.Rows`.
pub type Batch {
  pub readonly customers: List<Customer> = [],
  pub readonly changes: Changes = Changes(),
  pub readonly text: List<u8> = [],
  pub readonly plans: Set<Text> = Set(),
  marks: LineMarks = LineMarks(),
  pub readonly lines: Int = 0,
}

pub fn Batch.new() -> Batch { Batch {} }

// Empties this batch, and hands over its memory for the next rows to be read into.
pub fn Batch.recycle(edit self) -> Rows {
  @customers.clear()
  @changes.clear()
  @plans.clear()
  @marks.clear()
  Rows {
    text: replace(edit @text, []),
    list: replace(edit @customers, []),
    plans: replace(edit @plans, Set()),
    marks: replace(edit @marks, LineMarks()),
  }
}

// The name as a CSV cell, which is spelled in just one way however the file quoted it.
pub fn Batch.name(self, customer: Customer) -> [u8] {
  @text[customer.name_start..customer.name_start + customer.name_size]
}

// The line of a customer's row, or of one of their parts.
pub fn Batch.line_of(self, index: Size, part: Size = 0) -> Int {
  @marks.line_of(@changes.first_row(index) + part)
}

// These say what a `Customer` stands for. Their defaults are for those that the code would panic
// at.
pub spec fn Batch.name_of(self, customer: Customer) -> [u8] {
  if customer.name_start + customer.name_size > @text.size { return [] }
  @text[customer.name_start..customer.name_start + customer.name_size]
}

pub spec fn Batch.plan_of(self, customer: Customer) -> Text { @plan_name(customer.plan) }

pub spec fn Batch.plan_name(self, plan: u32) -> Text {
  if plan < @plans.size { @plans.key_at(plan) } else { "" }
}
