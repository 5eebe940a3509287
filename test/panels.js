// panels.py runs this in the page, to say what's wrong with its panels and buttons.
const all = (selector) => [...document.querySelectorAll(selector)];
const nameOf = (part) => part.ariaLabel ?? part.textContent.slice(0, 24);

// Neighboring tools share a border, and boxes are rounded.
function overlap(one, other) {
  const [a, b] = [one.getBoundingClientRect(), other.getBoundingClientRect()];
  return Math.min(a.right, b.right) - Math.max(a.left, b.left) > 1.01
    && Math.min(a.bottom, b.bottom) - Math.max(a.top, b.top) > 1.01;
}

function faults(parts = all(".panel, .stamp, .handlebars .note:not(:empty), button")) {
  const found = [];
  parts.forEach((part, i) => {
    const { left, top, right, bottom } = part.getBoundingClientRect();
    if (left < 0 || top < 0 || right > innerWidth || bottom > innerHeight) {
      found.push(`${nameOf(part)} runs off the screen`);
    }

    if (part.matches("button") && part.scrollWidth > part.clientWidth) {
      found.push(`the words stick out of ${nameOf(part)}`);
    }

    for (const other of parts.slice(0, i)) {
      if (!other.contains(part) && overlap(part, other)) {
        found.push(`${nameOf(part)} overlaps ${nameOf(other)}`);
      }
    }
  });

  return found;
}

const faultsInDialog = () => all("dialog button").flatMap((button) => {
  button.scrollIntoView({ block: "center" });
  const { x, y, width, height } = button.getBoundingClientRect();
  const hits = [2, width - 2].map((across) => document.elementFromPoint(x + across, y + height / 2));
  return hits.every((hit) => button.contains(hit)) ? faults([button]) : `${nameOf(button)} is cut off`;
});

// A device may have none of the narrow faces that the page asks for.
const inEachFace = (measure) => ["Liberation Sans", ""].flatMap((face) => {
  document.documentElement.style.setProperty("--font-sans", face);
  return measure();
});

// Copies of the page as it has been, to be laid out again in other windows.
const copies = [];

function remember() {
  copies.push(document.querySelector("main").cloneNode(true));
  copies.at(-1).querySelector(".stamp")?.style.setProperty("animation", "none");
}

// A ride can start at any stop, so the opening words can be showing there too.
function rememberWithOpeningWords() {
  remember();
  copies.at(-1).querySelector("header").replaceWith(copies[0].querySelector("header").cloneNode(true));
}

function measureCopies(measure, indexes) {
  const page = document.querySelector("main");
  return indexes.flatMap((i) => {
    page.replaceWith(copies[i]);
    const found = measure();
    copies[i].replaceWith(page);
    return found;
  });
}

const letterSizes = () => all("main *").map((part) => parseFloat(getComputedStyle(part).fontSize));
