// canvas.py runs this before the page. It takes over the clock, and notes what each frame writes.
let now = 0, frames = [], timers = new Map(), lastTimer = 0, words = [], leaders = [];
const started = Date.now();
performance.now = () => now;
Date.now = () => started + now;
window.requestAnimationFrame = (run) => frames.push(run);
window.clearTimeout = (id) => timers.delete(id);
window.setTimeout = (run, delay = 0) => {
  timers.set(++lastTimer, { run, due: now + delay });
  return lastTimer;
};

// Nothing is painted, which makes a frame quick.
const canvas = CanvasRenderingContext2D.prototype;
for (const name of ["stroke", "fill", "fillRect", "drawImage"]) canvas[name] = () => {};
canvas.fillText = function (text) {
  const { b: slant, e: x, f: y } = this.getTransform();
  const size = parseFloat(this.font.match(/[\d.]+px/)), { width } = this.measureText(text);
  const box = { x: x - width / 2, y: y - size / 2, width, height: size };
  const isPencil = this.fillStyle == "#ff9d7e";
  if (slant == 0 && size > 10 && this.globalAlpha > 0) words.push({ text, size, isPencil, box });
};

// A leader starts with a dot on its detail, and ends with the shelf for its label.
window.Path2D = class {
  addPath() {}
  rect() {}
  constructor(path) {
    const found = /^M([-\d.e]+) ([-\d.e]+)a2.5 2.5 .*M(\S+) \S+L(\S+) (\S+)$/.exec(path);
    if (!found) return;
    const [x, y, left, right, level] = found.slice(1).map(Number);
    leaders.push({
      dot: { x, y: y - 2.5, width: 5, height: 5 },
      shelf: { x: left, y: level - 6, width: right - left, height: 6 },
    });
  }
};

const channel = new MessageChannel();
const settled = () => new Promise((done) => {
  channel.port1.onmessage = done;
  channel.port2.postMessage(null);
});

async function pass(seconds) {
  for (const end = now + 1000 * seconds; now < end;) {
    [now, words, leaders] = [now + 250, [], []];
    for (const [id, { run, due }] of timers) {
      if (due <= now && timers.delete(id)) run();
    }

    for (const run of frames.splice(0)) run(now);
    await settled();
  }
}

function seen() {
  const boxes = (selector) =>
    [...document.querySelectorAll(selector)].map((part) => part.getBoundingClientRect().toJSON());
  const covers = boxes(".panel, button, .handlebars .note:not(:empty)");
  return { words, leaders, covers, edge: boxes("header")[0].x + 2 };
}

// Lets time pass until the words have stopped moving.
async function rest() {
  const places = () => words.map(({ box }) => [box.x, box.y].map(Math.round)).join();
  for (let before = ""; now < 1e6; before = places()) {
    await pass(0.5);
    if (before && places() == before) return;
  }
}
