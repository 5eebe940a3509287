// panels.py runs this in the page, to say what's wrong with its panels and buttons.
const all = (selector) => [...document.querySelectorAll(selector)];
const nameOf = (part) => part.ariaLabel ?? (part.matches("button") ? part.textContent : part.className || part.localName);

// Neighboring tools share a border, and boxes are rounded.
function overlap(one, other) {
  const [a, b] = [one.getBoundingClientRect(), other.getBoundingClientRect()];
  return Math.min(a.right, b.right) - Math.max(a.left, b.left) > 1.01
    && Math.min(a.bottom, b.bottom) - Math.max(a.top, b.top) > 1.01;
}

function faults() {
  const parts = all(".panel, .stamp, .handlebars .note:not(:empty), button"), found = [];
  parts.forEach((part, i) => {
    const { left, top, right, bottom } = part.getBoundingClientRect();
    if (left < 0 || top < 0 || right > innerWidth || bottom > innerHeight) {
      found.push(`${nameOf(part)} runs off the screen`);
    }

    if (part.matches("button") && part.scrollWidth > part.clientWidth) {
      found.push(`the words stick out of ${nameOf(part)}`);
    }

    for (const other of parts.slice(0, i)) {
      if (!other.contains(part) && overlap(part, other)) {
        found.push(`${nameOf(part)} overlaps ${nameOf(other)}`);
      }
    }
  });

  return found;
}
