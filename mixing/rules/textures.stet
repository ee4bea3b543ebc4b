// Textures, and how they fade.
part of rules

pub spec fn has_one_texture_per_name(voices: [Voice]) -> Bool {
  every name: Text {
    voices.count(
      voice => voice.request.pattern.kind is :texture(_) and voice.request.pattern.name == name
    ) <= 1
  }
}

pub proof fn name_tells_texture(voices: [Voice], one: Voice, other: Voice) {
  spec name = one.request.pattern.name

  require has_one_texture_per_name(voices), voices.has(one), voices.has(other)
  require one.is_texture(), other.is_texture(), other.request.pattern.name == name

  claim one == other

  prove voices.count(
    voice => voice.request.pattern.kind is :texture(_) and voice.request.pattern.name == name
  ) <= 1
}

// How many of a fade's first parts have given way to the next by the given time.
pub spec fn parts_over(start: Duration, fade: Fade, time: Duration, parts: Int) -> Int {
  claim 0 <= result <= max(parts, 0)

  if parts <= 0 { return 0 }
  if micros_between(start, time) >= fade.micros() * parts / 10_000 * 1000 { return parts }
  parts_over(start, fade, time, parts - 1)
}

// What's left of a strength at the given time, in a fade from start. It's never more, and never
// turns a pulse into a silence.
pub spec fn faded(strength: Int, start: Duration, fade: Fade, time: Duration) -> Int {
  claim strength < 0 or (0 <= result <= strength and (result > 0) == (strength > 0))

  (strength * (10 - parts_over(start, fade, time, 9)) + 9) / 10
}

// Whether a voice is a texture that's to fade if its name is canceled now.
pub spec fn has_fade(voice: Voice, motor: Motor, now: Duration) -> Bool {
  voice.role is :texture(texture)
    and voice.request.pattern.fade > 0s
    and not texture.is_fading
    and texture.began < now
    and motor.drive is not :on_off
}

// Whether a voice is the fade that a texture is to have if it's canceled now. That's a request of
// its own, with the priority and the place that the texture had.
pub spec fn is_fade_of(fade: Voice, texture: Voice, motor: Motor, now: Duration) -> Bool {
  has_fade(texture, motor, now)
    and fade.is_fading()
    and fade.request == Request { pattern: texture.request.pattern, at: now }
    and fade.start == now
    and fade.end() == now + texture.request.pattern.fade
    and fade.texture().began == texture.texture().began
}
