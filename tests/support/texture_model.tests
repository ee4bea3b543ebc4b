// A plain model of which textures are wanted, and of how they fade.
import haptics { Event, Motor, Pattern, Request }
import ./sessions { Call }

// A texture that's wanted, in a plain model of which ones are.
pub data Texture { request: Request, began: Duration, end: Duration, is_fade: Bool = false }

pub fn is_renewed_by(later: Pattern, earlier: Pattern) -> Bool {
  later.kind is :texture(_) and earlier.kind is :texture(_) and later.name == earlier.name
}

// Returns what a fade that has gone on for this long makes of a step's strength.
pub fn faded(level: Int, fade: Duration, elapsed: Duration) -> Int {
  parts_over = [1, 2, 3, 4, 5, 6, 7, 8, 9].count(part => (fade * part / 10).ms() <= elapsed.ms())
  (level * (100 - 10 * parts_over) + 99) / 100
}

// Returns the strength that a texture of one step has at the given time.
pub fn Texture.level_at(self, time: Duration) -> Int {
  level = @request.pattern.steps[0].strength
  if @is_fade { faded(level, @request.pattern.fade, time - @request.at) } else { level }
}

// Applies an event to the textures that are wanted, and returns the fade that it starts, if any.
pub fn apply(edit textures: List<Texture>, event: Event, now: Duration, motor: Motor) -> Request? {
  textures.retain(each => each.end > now)
  match event.action {
    :cancel_all => textures.clear()
    :cancel(name) => {
      index =
        try textures.find_where(each => each.request.pattern.name == name and not each.is_fade)
      canceled = textures.remove(index)
      pattern = canceled.request.pattern
      if pattern.fade > 0s and canceled.began != now and motor.drive is :variable {
        request = Request { pattern, at: now }
        textures.push(Texture { ..canceled, request, end: now + pattern.fade, is_fade: true })
        return request
      }
    }
    :play(pattern) => if pattern.kind is :texture(length) and now - event.at <= pattern.max_delay {
      began =
        textures.first_where(each => is_renewed_by(pattern, each.request.pattern))?.began else now
      textures.retain(each => not is_renewed_by(pattern, each.request.pattern))
      textures.push(Texture {
        request: Request { pattern, at: event.at },
        began,
        end: now + length,
      })
    }
  }

  none
}

// Brings a list of the textures that are wanted up to date, with the one to be felt first.
pub fn follow(edit textures: List<Texture>, call: Call, motor: Motor) {
  textures.retain(each => each.end > call.now)
  for event in call.events { _ = apply(edit textures, event, call.now, motor) }
  textures.sort_by(
    each => (-each.request.pattern.priority, -each.began, each.request.pattern.name[..])
  )
}
