fn widths_in_and_out(hour_count: Size) -> List<Size> {
  var timeline = Timeline.new(hour_count), widths = List<Size>()
  for press in 0..10 {
    if press < 5 { timeline.zoom_in() } else { timeline.zoom_out() }
    widths.push(timeline.width)
  }

  widths.dedup()
  widths
}

test "the zoom goes from the season to a day and back" {
  expect widths_in_and_out(5000) == [720, 168, 72, 24, 72, 168, 720, 5000]
  expect widths_in_and_out(100) == [72, 24, 72, 100]
  expect widths_in_and_out(1) == [1]
}

test "zooming keeps the hour, and the picture follows the cursor near its edge" {
  var timeline = Timeline.new(5000)
  timeline.center_on(1000)
  for _ in 0..4 { timeline.zoom_in() }
  expect (timeline.hour, timeline.start) == (1000, 988)
  timeline.move_by(8)
  expect timeline.start == 988
  timeline.move_by(1)
  expect timeline.start == 989
  timeline.move_by(9999)
  expect (timeline.hour, timeline.start) == (4999, 4976)
}

test "columns and hours agree about each other" (hours: u8, width: u8) {
  (timeline, columns) = (Timeline.new(Size(hours) + 1), Int(width) + 1)
  for column in 0..columns {
    (first_hour, last_hour) = timeline.hours_in(column, columns)
    for hour in 0..timeline.hour_count {
      (first, last) = timeline.columns_of(hour, columns)
      expect (first <= column <= last) == (first_hour <= hour <= last_hour)
    }
  }
}
