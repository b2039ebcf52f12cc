fn range(low: Int, high: Int) -> Range { Range.between(Ratio(low), Ratio(high)) }
fn Range.shown(self) -> Text { @written(end => end.to_fixed(1)) }

expect range(2, 3).times(range(4, 5)).shown() == "8.0-15.0"
expect range(10, 20).over(range(4, 5)).shown() == "2.0-5.0"
expect range(10, 10).over(range(4, 4)).shown() == "2.5"
expect range(1000, 1001).over(range(1000, 1000)).shown() == "1.0-1.0"
expect total([range(10, 12), range(1, 1), range(8, 9)])?.shown() == "19.0-22.0"
expect total([]) is none
