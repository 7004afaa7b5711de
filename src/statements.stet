// Turns a reply into the statements that its shifts are decided by.

import ./clauses { clauses_of }
import ./decide { Stance, Statement }
import ./offer { Offer }
import ./remarks { Remark, remarks_of }

pub fn statements_of(reply: Str, offer: Offer) -> List<Statement> {
  remarks = remarks_of(clauses_of(reply), offer)
  remarks.understood.map(statement_for) + remarks.set_aside
}

fn statement_for(remark: Remark) -> Statement {
  stance: Stance = match remark.answer {
    :yes => :yes
    :no => :no
  }

  Statement { stance, shifts: remark.target.shifts, phrase: remark.phrase }
}
