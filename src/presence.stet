// What a device last said about itself, and which device a person is likeliest to notice.
import ./devices { TokenHash }
import ./privacy { Screen }

// An unlocked device is in use until it has been left alone for this long.
const in_use_time = 2m

pub data Presence {
  token_hash: TokenHash,  // This tells apart two handsets that have had the same name.
  screen: Screen,
  last_active: MonotonicTime,
  on_display: Text? = none,
}

fn Presence.is_in_use(self, now: MonotonicTime) -> Bool {
  @screen is :unlocked and now - @last_active < in_use_time
}

// A conversation isn't being viewed behind a lock screen, or on a device that has been left alone.
pub fn Presence.is_viewing(self, conversation: Str, now: MonotonicTime) -> Bool {
  spec is_on_display = @on_display is some(shown) and shown == conversation
  claim result == (is_on_display and @screen is :unlocked and now - @last_active < 2m)

  @is_in_use(now) and @on_display == conversation
}

// A device that's in use comes first, then the one that was touched last, and then the one whose
// screen is most awake.
fn Presence.likelihood(self, now: MonotonicTime) -> (Bool, MonotonicTime, Int) {
  (@is_in_use(now), @last_active, wakefulness(@screen))
}

// The only time at which a device's rank can change without a report.
pub fn Presence.goes_idle(self) -> MonotonicTime { @last_active + in_use_time }

table wakefulness(screen: Screen) -> Int {
  :off      => 0
  :locked   => 1
  :unlocked => 2
}

pub fn Presence.is_likelier_than(self, other: Presence, now: MonotonicTime) -> Bool {
  // This is the ranking in README.md.
  spec is_in_use = @screen is :unlocked and now - @last_active < 2m
  spec is_other_in_use = other.screen is :unlocked and now - other.last_active < 2m
  claim result
    == if is_in_use != is_other_in_use {
      is_in_use
    } else if @last_active != other.last_active {
      @last_active > other.last_active
    } else {
      (@screen, other.screen) is (:unlocked, :locked | :off) | (:locked, :off)
    }

  @likelihood(now) > other.likelihood(now)
}

// Chooses among the devices that aren't in `excluded`.
pub fn likeliest(devices: Map<Text, Presence>, excluded: [Text], now: MonotonicTime) -> Text? {
  claim if result is some(chosen) { devices.has(chosen) and not excluded.has(chosen) }
  claim every name, other in devices {
    excluded.has(name)
      or (result is some(chosen) and not other.is_likelier_than(devices[chosen], now))
  }

  devices.keys()
    .filter(name => not excluded.has(name))
    .max_by(name => devices[name].likelihood(now))
}
