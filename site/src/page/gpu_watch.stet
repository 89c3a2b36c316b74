// Gets a GPU, and another whenever that's lost.
import gpu

// It's none until the browser has answered, and again just after a loss.
pub var has_gpu: Bool? = none
pub var losses = 0

// A browser may take its GPU away, as after a long sleep, and then have none for a while.
task find_gpu {
  loop {
    @has_gpu = await gpu.start()
    if @has_gpu == true {
      await gpu.lost()
      @has_gpu = none
      @losses += 1
    }

    await sleep(2s)
  }
}
