// Runs before the page does, and listens in on whatever the page connects to its speakers.
window.ear = {
  audio: null,
  onBlock: () => {},

  // Which of recorder.js's processors to use, once the page starts its sound.
  processor: "recorder",

  // Seconds of delay for the browser to report on top of its own, as it would for headphones.
  extraDelay: 0,

  async until(what, isDone) {
    const deadline = performance.now() + 60_000;
    while (!isDone()) {
      if (performance.now() > deadline) throw new Error(`gave up waiting for ${what}`);
      await new Promise(resume => setTimeout(resume, 10));
    }
  },

  async record(seconds) {
    const sound = { start: null, left: [], right: [] };
    ear.onBlock = block => {
      sound.start ??= block.start;
      sound.left.push(...block.left);
      sound.right.push(...block.right);
    };
    await ear.until("sound", () => sound.left.length >= seconds * ear.audio?.sampleRate);
    ear.onBlock = () => {};
    return { ...sound, rate: ear.audio.sampleRate };
  },

  // Records what follows a press of all these keys at the same instant.
  recordKeys(keys, seconds) {
    const sound = ear.record(seconds);
    for (const key of keys) {
      document.querySelector("main").dispatchEvent(new KeyboardEvent("keydown", { key, bubbles: true }));
    }
    return sound;
  },

  // With the "onsets" processor, this waits for two clicks that are `period` seconds apart, and
  // returns the second one's time on the audio clock.
  async steadyCut(period) {
    const times = [];
    ear.onBlock = time => times.push(time);
    await ear.until("a steady beat", () => Math.abs(times.at(-1) - times.at(-2) - period) < 0.003);
    return times.at(-1);
  },

  async frames(count) {
    for (let i = 0; i < count; i++) await new Promise(requestAnimationFrame);
  },

  // Lets the latest orders take effect. It counts frames and samples, so a slow machine gets longer.
  async settle() {
    await ear.record(0.1);
    await ear.frames(10);
    await ear.record(0.3);
  },

  // Cuts sound every `period` seconds from `cut`, on the audio clock. This taps a key about `lateBy`
  // seconds after the next one is heard, and returns just how late it was.
  async tapLate(key, cut, period, lateBy) {
    const heardAt = time => {
      const { contextTime, performanceTime } = ear.audio.getOutputTimestamp();
      return contextTime + (time - performanceTime) / 1000;
    };
    const next = cut + period * Math.ceil((heardAt(performance.now()) - cut) / period);
    await ear.until("the cut", () => heardAt(performance.now()) >= next);

    // No frame can be drawn during this wait, so the tap comes long after the last one.
    while (heardAt(performance.now()) < next + lateBy);
    const press = new KeyboardEvent("keydown", { key, bubbles: true });
    const late = heardAt(press.timeStamp) - next;
    document.querySelector("main").dispatchEvent(press);
    return late;
  },
};

{
  const timestamp = AudioContext.prototype.getOutputTimestamp;
  AudioContext.prototype.getOutputTimestamp = function () {
    const stamp = timestamp.call(this);
    return { ...stamp, contextTime: stamp.contextTime - ear.extraDelay };
  };

  const connect = AudioNode.prototype.connect;
  AudioNode.prototype.connect = function (target, ...rest) {
    if (target instanceof AudioDestinationNode) {
      ear.audio = this.context;
      ear.audio.audioWorklet.addModule("/recorder.js").then(() => {
        const stereo = { numberOfOutputs: 0, channelCount: 2, channelCountMode: "explicit" };
        const recorder = new AudioWorkletNode(ear.audio, ear.processor, stereo);
        recorder.port.onmessage = event => ear.onBlock(event.data);
        connect.call(this, recorder);
      });
    }
    return connect.call(this, target, ...rest);
  };
}
