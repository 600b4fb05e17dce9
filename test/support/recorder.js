// Runs on the audio thread, and posts each block of sound with its time on the audio clock.
registerProcessor("recorder", class extends AudioWorkletProcessor {
  process([[left, right]]) {
    if (left) this.port.postMessage({ start: currentTime, left, right });
    return true;
  }
});
