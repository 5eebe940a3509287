// labels.py runs this before the page. It takes over the clock, and notes what each frame writes.
let now = 0, frames = [], timers = new Map(), lastTimer = 0, words = [], dots = [];
const started = Date.now();
performance.now = () => now;
Date.now = () => started + now;
window.requestAnimationFrame = (run) => frames.push(run);
window.clearTimeout = (id) => timers.delete(id);
window.setTimeout = (run, delay = 0) => {
  timers.set(++lastTimer, { run, due: now + delay });
  return lastTimer;
};

// Nothing is painted, which makes a frame quick.
const canvas = CanvasRenderingContext2D.prototype;
for (const name of ["stroke", "fill", "fillRect", "drawImage"]) canvas[name] = () => {};
canvas.fillText = function (text) {
  const { b: slant, e: x, f: y } = this.getTransform();
  const size = parseFloat(this.font.match(/[\d.]+px/)), { width } = this.measureText(text);
  const box = { x: x - width / 2, y: y - size / 2, width, height: size };
  const isPencil = this.fillStyle == "#ff9d7e";
  if (slant == 0 && size > 10 && this.globalAlpha > 0) words.push({ text, size, isPencil, box });
};

// A leader starts with a dot on its detail.
window.Path2D = class extends Path2D {
  constructor(path) {
    super(path);
    const [, x, y] = /^M(\S+) (\S+)a2.5 2.5 /.exec(path) ?? [];
    if (x) dots.push({ x: +x, y: y - 2.5, width: 5, height: 5 });
  }
};

const channel = new MessageChannel();
const settled = () => new Promise((done) => {
  channel.port1.onmessage = done;
  channel.port2.postMessage(null);
});

async function pass(seconds) {
  for (const end = now + 1000 * seconds; now < end;) {
    [now, words, dots] = [now + 250, [], []];
    for (const [id, { run, due }] of timers) {
      if (due <= now && timers.delete(id)) run();
    }

    for (const run of frames.splice(0)) run(now);
    await settled();
  }

  const boxes = (selector) =>
    [...document.querySelectorAll(selector)].map((part) => part.getBoundingClientRect().toJSON());
  const covers = boxes(".panel, button, .handlebars .note:not(:empty)");
  return { words, dots, covers, edge: boxes("header")[0].x + 2 };
}
