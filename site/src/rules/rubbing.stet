// Rubbing, which is the only thing that makes a piece or changes what one is.
part of world

fn World.rub(edit self) {
  spec before = old self
  spec size = before.bodies.size
  claim identical(self, World { ..before, stock: @stock, bodies: @bodies, heap: @heap })
  claim @stock.dealt == old @stock.dealt
  claim identical(@heap, before.heap_after_rub(size))
  claim weight_of(@bodies) == weight_of(old @bodies)
  claim every i in 0..size { before.is_rubbed_into(i, @stock.kinds[i], @bodies[i]) }

  // The new pieces are the freed kernels' own husks, in the same order.
  claim @bodies.size == size + before.coming_apart(size).size
  claim every n, i in before.coming_apart(size) {
    @stock.kinds[size + n] == :husk and identical(@bodies[size + n], before.husk_from(i))
  }

  for index in 0..@bodies.size {
    invariant identical(@mitt, before.mitt)
    invariant identical(@heap, before.heap_after_rub(index))
    invariant @bodies.size == size + before.coming_apart(index).size
    invariant every i in 0..index { before.is_rubbed_into(i, @stock.kinds[i], @bodies[i]) }
    invariant every i in index..size {
      @stock.kinds[i] == before.stock.kinds[i] and identical(@bodies[i], before.bodies[i])
    }

    invariant every n, i in before.coming_apart(index) {
      @stock.kinds[size + n] == :husk and identical(@bodies[size + n], before.husk_from(i))
    }

    if not @mitt.presses(@bodies[index]) { continue }
    @bodies[index] = @mitt.scuffed(@bodies[index])
    @heap.wake()
    if @stock.kinds[index] == :coated and is_worn_through(@bodies[index]) {
      (kernel, husk) = split(@bodies[index])
      @stock.free_kernel(index)
      @bodies[index] = kernel
      @bodies.push(husk)
    }
  }
}

spec fn World.comes_apart(self, index: Int) -> Bool {
  @stock.kinds[index] == :coated and @mitt.wears_through(@bodies[index])
}

// The kernels that come out of their coats, among the first `count` pieces.
spec fn World.coming_apart(self, count: Int) -> [Int] {
  range_list(0, count).filter(index => @comes_apart(index))
}

// Whether this kind and this body are what a rub leaves of the piece at `index`.
spec fn World.is_rubbed_into(self, index: Int, kind: Kind, body: Body) -> Bool {
  was = @bodies[index]
  if @comes_apart(index) {
    return kind == :kernel and is_kernel_of(body, @mitt.scuffed(was))
  }

  kind == @stock.kinds[index]
    and identical(body, if @mitt.presses(was) { @mitt.scuffed(was) } else { was })
}

spec fn World.husk_from(self, index: Int) -> Body { husk_of(@mitt.scuffed(@bodies[index])) }

// The heap wakes if the mitt presses any of the first `count` pieces.
spec fn World.heap_after_rub(self, count: Int) -> Heap {
  is_pressed = any i in 0..count { @mitt.presses(@bodies[i]) }
  if is_pressed { @heap.woken() } else { @heap }
}
