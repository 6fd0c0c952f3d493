// The order in which the cord visits the rows of its grid, or the columns.

// `places[i]` is the number of the i-th line along the cord, counted from the top or the left.
pub type Order { pub readonly places: List<Size> }
  // The cord visits every line exactly once.
  claim visits_each_once(@places)

spec fn visits_each_once(places: [Size]) -> Bool {
  (every i in 0..places.size { places[i] < places.size }) and every i in 0..places.size {
    every j in 0..places.size { i == j or places[i] != places[j] }
  }
}

// Returns none unless `places` has each number below its size once.
pub fn Order.of(places: [Size]) -> Order? {
  is_valid = every i in 0..places.size {
    places[i] < places.size and every j in 0..places.size { i == j or places[i] != places[j] }
  }

  if is_valid { Order { places } } else { none }
}

pub fn Order.size(self) -> Size { @places.size }

// How far along the cord this line is.
pub fn Order.index_of(self, place: Size) -> Size {
  require place < @size()

  claim result < @size() and @places[result] == place

  // There are as many different places as lines, so none is missing, and this never panics.
  proof pigeonhole_in_range(@places, each => each, 0, @size())
  @places.find(place) else panic("the cord visits every line")
}

// The index that's `steps` along a cord of `size` lines from `first`.
pub spec fn reached(first: Int, steps: Int, is_backward: Bool, size: Int) -> Int {
  index = if is_backward { first - steps } else { first + steps }
  if index < 0 { index + size } else if index >= size { index - size } else { index }
}

pub spec fn is_traced_from(traced: Order, order: Order, first: Size, is_backward: Bool) -> Bool {
  first < order.size() and traced.size() == order.size() and every steps in 0..order.size() {
    traced.places[steps] == order.places[reached(first, steps, is_backward, order.size())]
  }
}

// The same lines, for a cord that's traced from its line at `first`, and perhaps the other way.
pub fn Order.traced_from(self, first: Size, is_backward: Bool) -> Order {
  require first < @size()

  claim is_traced_from(result, self, first, is_backward)

  Order {
    places: List.filled_by(@size(), steps => {
      @places[(if is_backward { first - steps } else { first + steps }).floor_mod(@size())]
    }),
  }
}

// Exchanges the lines `first` and `first + 1`.
pub fn Order.swapped(self, first: Size) -> Order {
  require first + 1 < @size()

  Order {
    places: @places.map(place => {
      if place == first { first + 1 } else if place == first + 1 { first } else { place }
    }),
  }
}

// Carries the first line around to the end.
pub fn Order.rolled_back(self) -> Order {
  Order { places: @places.map(place => if place == 0 { @size() - 1 } else { place - 1 }) }
}

// Carries the last line around to the start.
pub fn Order.rolled_on(self) -> Order {
  Order { places: @places.map(place => if place == @size() - 1 { 0 } else { place + 1 }) }
}

// Takes out the cord's line at `index`, and closes the gap.
pub fn Order.without(self, index: Size) -> Order {
  require index < @size()

  gap = @places[index]
  var places: List<Size> = @places.map(place => if place > gap { place - 1 } else { place })
  _ = places.remove(index)
  Order { places }
}

// Makes room for a new line at `gap`, which the cord visits at `index`.
pub fn Order.with_line(self, index: Size, gap: Size) -> Order {
  require index <= @size(), gap <= @size()

  var places: List<Size> = @places.map(place => if place >= gap { place + 1 } else { place })
  places.insert(index, gap)
  Order { places }
}
