// The page's state: the warehouse that's open, its clock, and all that's worked out from those.
import json { Json }
import storage
import ./practice/sample
import ./rules/chores
import ./rules/diagnosis { Diagnosis }
import ./rules/planner
import ./rules/rota { Now }
import ./rules/units { Stamp }
import ./rules/warehouse { Warehouse }

// The practice warehouse has a clock of its own, which moves only when it's told to.
data Saved is Json { site: Warehouse, practice_time: Stamp }

const fresh_practice = Saved { site: sample.warehouse(), practice_time: sample.opening_time }

live saved = storage.slot("practice", fresh_practice)

pub live site = @saved.value.site
pub live now = Now { minute: @saved.value.practice_time }

// These have names of their own so that the history isn't studied again unless it has changed.
live runs = @site.runs
live areas = @site.areas

pub live diagnosis = Diagnosis(@runs, @areas)
pub live schedule = planner.schedule(@site, @diagnosis, @now)
pub live chores = chores.upcoming(@site, @schedule, @now.minute)
