// Runs on the audio thread, and posts each block of sound with its time on the audio clock.
registerProcessor("recorder", class extends AudioWorkletProcessor {
  process([[left, right]]) {
    if (left) this.port.postMessage({ start: currentTime, left, right });
    return true;
  }
});

// Posts only when each click begins, which is far less work for a page that has been slowed.
registerProcessor("onsets", class extends AudioWorkletProcessor {
  lastLoud = -1;

  process([[left]]) {
    left?.forEach((sample, i) => {
      if (Math.abs(sample) <= 0.02) return;
      const time = currentTime + i / sampleRate;
      if (time - this.lastLoud > 0.01) this.port.postMessage(time);
      this.lastLoud = time;
    });
    return true;
  }
});
