// A button for a press that the page itself may stop. The second half of a double click or tap
// would get past the stop unread, and Stet only drops that after a press that called the server.
pub view SinglePressButton(children: view(), on.press, ...button) {
  var last_tap: F64? = none

  <button
    ...
    on.click={
      is_repeat = event.click_count > 1
        or (event.touch and @last_tap is some(last) and event.time_stamp - last < 500.0)
      if event.touch { @last_tap = event.time_stamp }
      if is_repeat { event.prevent_default() } else { on.press() }
    }
  >
    children()
  </button>
}
