// The GPU's copy of a list that only grows. It's kept in batches, so that adding to a large town
// sends just the last one again.
import gpu

const batch_size = 256

pub type Layer<T: Plain> {
  pub readonly batches: List<gpu.Buffer<T>> = [],
  last: List<T> = [],
  size: Size = 0,
}

pub fn Layer.new<T: Plain>() -> Layer<T> { Layer {} }

// Calls `mark` with the position of each item that's new.
pub fn Layer.grow_to<T: Plain>(edit self, size: Size, mark: fn(Size) -> T) {
  while @size < size {
    if @size % batch_size == 0 { @last.clear() } else { _ = @batches.pop() }
    while @size < size and @last.size < batch_size {
      @last.push(mark(@size))
      @size += 1
    }

    @batches.push(gpu.Buffer.of(@last))
  }
}

test "a layer holds each item once, however it grows" (steps: List<u8>) {
  var layer = Layer<u32>(), size = 0
  for step in steps {
    size += step
    layer.grow_to(size, k => u32(k))
  }

  expect layer.batches.flat_map(batch => batch.items()) == List.filled_by(size, k => u32(k))
}
