test "a notice lasts for three seconds from when it was last posted" {
  var notice = Notice<Int>()
  for reason in [1, 2] {
    notice.post(reason)
    for _ in 0..180 { notice.step() }
    expect notice.reason == reason
  }

  notice.step()
  expect notice.reason is none
}
