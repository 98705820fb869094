// How the triangle is shown. It is saved apart from the counts, which nothing here can reach.
import json { Json }
import storage
import ../rules/layout { Horizon, Layout }
import ../rules/measure { Measure }

data Choices { layout: Layout = :age, measure: Measure = :subscribers, horizon: Horizon = 12 }
Choices is Json

live saved = storage.slot("display", Choices {})

pub live layout = @saved.value.layout
pub live shown = @saved.value.measure
pub live horizon = @saved.value.horizon

pub fn set_layout(chosen: Layout) { @saved.change(it => it.layout = chosen) }

pub fn set_shown(chosen: Measure) { @saved.change(it => it.measure = chosen) }

pub fn set_horizon(chosen: Horizon) { @saved.change(it => it.horizon = chosen) }
