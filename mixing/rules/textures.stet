// Textures, and how they fade.
part of rules

pub spec fn has_one_texture_per_name(voices: [Voice]) -> Bool {
  every name: Text {
    voices.count(
      voice => voice.request.pattern.kind is :texture(_) and voice.request.pattern.name == name
    ) <= 1
  }
}

pub proof fn name_tells_texture(voices: [Voice], one: Voice, other: Voice) {
  spec name = one.request.pattern.name

  require has_one_texture_per_name(voices), voices.has(one), voices.has(other)
  require one.is_texture(), other.is_texture(), other.request.pattern.name == name

  claim one == other

  prove voices.count(
    voice => voice.request.pattern.kind is :texture(_) and voice.request.pattern.name == name
  ) <= 1
}

// Whether these voices have the same textures as the earlier ones, apart from any of this name.
pub spec fn keeps_textures(voices: [Voice], earlier: [Voice], except: Text?) -> Bool {
  (every voice in voices {
    not voice.is_texture() or except == voice.request.pattern.name or earlier.has(voice)
  })
    and every voice in earlier {
      not voice.is_texture() or except == voice.request.pattern.name or voices.has(voice)
    }
}

// How many of a fade's first parts have given way to the next by the given time.
pub spec fn parts_over(start: Duration, fade: Fade, time: Duration, parts: Int) -> Int {
  claim 0 <= result <= max(parts, 0)

  if parts <= 0 { return 0 }
  if micros_between(start, time) >= fade.micros() * parts / 10_000 * 1000 { return parts }
  parts_over(start, fade, time, parts - 1)
}

// What's left of a strength at the given time, in a fade from start. It's never more, and never
// turns a pulse into a silence.
pub spec fn faded(strength: Int, start: Duration, fade: Fade, time: Duration) -> Int {
  claim strength < 0 or (0 <= result <= strength and (result > 0) == (strength > 0))

  (strength * (10 - parts_over(start, fade, time, 9)) + 9) / 10
}
