// What the herder is looking at. This module knows nothing about the screen or the keys.
import ./reports { Reports }

pub type App { pub readonly collar_count: Size }

pub fn App.new(reports: Reports) -> App { App { collar_count: reports.size } }
