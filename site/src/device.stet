// Whether the page has a GPU to draw with.
import gpu

// A GPU is `lacking` only in a browser that has never had one.
pub type Graphics = unknown | lacking | present | away

pub var graphics = Graphics.unknown

// A browser may take its GPU away, as after a long sleep, and then have none for a while.
task find_gpu {
  loop {
    if await gpu.start() {
      @graphics = :present
      await gpu.lost()
      @graphics = :away
    } else if @graphics == :unknown {
      @graphics = :lacking
    }

    await sleep(2s)
  }
}
