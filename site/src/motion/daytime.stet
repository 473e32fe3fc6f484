// How long the world has been running. The sun, the clouds, the stream and the sheep go by this.

pub data Daytime { seconds: F32 = 0 }

pub fn Daytime.advance(edit self, seconds: F32) { @seconds += seconds }
