// What the user is looking at. This module knows nothing about the screen.
import ./site { Site }

// The site is frozen because the event loop copies the App for each key.
pub type App { pub readonly site: Frozen<Site>, pub selected: Size = 0 }

pub fn App.new(take site: Site) -> App { App { site: Frozen.of(site) } }
