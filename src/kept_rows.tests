expect Row.new([:damaged, :cloudy, :intact, :cleared], [250, 300, 0, 700]).falls == [250, 700]
expect Row.new([:cloudy], [300]).falls == []
