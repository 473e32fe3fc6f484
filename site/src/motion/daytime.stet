// How long the world has been running. The sun, the clouds, the stream and the sheep go by this.

// An F32 would be too coarse to count a frame, within days.
pub data Daytime { seconds: F64 = 0 }

pub fn Daytime.advance(edit self, seconds: F32) { @seconds += F64(seconds) }
