// What the page knows, and all that follows from it.
import locale
import time { Date }
import ./rules/outlook { outlook_of }
import ./shelter/changes { Change, changed }
import ./shelter/example { example }
import ./shelter/supply { supply_for, target_days }

pub var today = local_date()
pub var shelter = example(@today)

pub live outlook = outlook_of(@shelter.barn())
pub live target: Int? = some(target_days(@shelter)) catch _ { none }
pub live supply = @target.map(days => supply_for(@shelter, @outlook.plan, days))

pub fn apply(change: Change) { @shelter = changed(@shelter, change) }

fn local_date() -> Date { locale.local_date(Clock.now()) else time.date(Clock.now()) }
