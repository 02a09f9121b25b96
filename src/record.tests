test "a reading expires just after its limit, or if it's over 24 hours ahead" {
  (now, days) = (Moment.from_seconds(1_800_000_000), each(1, 365, 36_500))
  limit = Duration.from_seconds(days * 86_400)
  (age, is_expired) =
    each((0s, false), (limit, false), (limit + 1us, true), (-24h, false), (-24h - 1us, true))

  reading = Reading { at: now - age, copies: Map(), other_bytes: 0, disk_bytes: none }
  expect reading.has_expired(now, days) == is_expired
}
