// What becomes of each request. Equal requests can't be told apart, so the claims that nothing is
// lost count them.
part of rules

pub spec fn times_asked(events: [Event], request: Request) -> Int {
  events.count(
    event => event.at == request.at
      and event.action is :play(pattern)
      and pattern == request.pattern
  )
}

pub spec fn times_held(voices: [Voice], request: Request) -> Int {
  voices.count(voice => voice.request == request)
}

pub spec fn times_unfinished(voices: [Voice], request: Request, now: Duration) -> Int {
  voices.count(voice => voice.request == request and voice.end() > now)
}

pub spec fn times_left_out(left_out: [LeftOut], request: Request) -> Int {
  left_out.count(each => each.voice.request == request)
}

pub spec fn times_skipped(skips: [Skip], request: Request) -> Int {
  skips.count(skip => skip.request == request)
}

pub spec fn times_played(plays: [Play], request: Request) -> Int {
  plays.count(play => play.request == request)
}

pub spec fn times_omitted(omissions: [Omission], request: Request) -> Int {
  omissions.count(omission => omission.request == request)
}

// Whether a request is counted as often as it was wanted. An event asks for a ring's first round,
// so the later rounds of one that these events ask for come on top of that.
pub spec fn adds_up(counted: Int, wanted: Int, request: Request, events: [Event]) -> Bool {
  counted == wanted or (counted > wanted and any event in events { may_follow(request, event) })
}

// Whether one of these omissions says that a voice was given up after it had started.
pub spec fn is_cut_short(voice: Voice, omissions: [Omission]) -> Bool {
  any omission in omissions {
    omission.request == voice.request and omission.start == voice.start
  }
}
