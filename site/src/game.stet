// The state of the game, and every change that the player can make to it.
import time
import ./rules/expedition { CalendarYear, Expedition, sled_core }

pub var current = Expedition(:novice, 1, this_year())

// The core that's compared with the bridge.
pub var selected = sled_core

pub live bridge = @current.bridge()

fn this_year() -> CalendarYear { time.date(Clock.now()).year }
