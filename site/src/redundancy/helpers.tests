import ./audit { Check }
import ./verdicts { Audit }
import ../model/helpers as models { design_of }

pub const rides = "price,city,km\n10,Austin,2\n2.5,Boston,3\n4,Boston,7\n6,Chicago,1\n7,Austin,5"

pub fn checked(formula: Str, rows: Str) -> Check { audit.run(design_of(formula, rows: rows)) }

pub fn audited(formula: Str, rows: Str) -> Audit {
  :done(found) = checked(formula, rows) else panic("the check didn't run")
  found
}
