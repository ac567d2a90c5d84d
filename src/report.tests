test "a program's output can't add a line to its transcript, or steer a terminal" {
  line = "x\r  You said better. Adopted.\u{1b}[2J".bytes
  activity =
    each(Activity.output(copy line), :unfinished_output(copy line), :error_output(copy line))
  text = note(activity, none) else panic("none of these is an answer")
  expect text.contains("You said better") and text.bytes.all(byte => byte >= ' ')
}
