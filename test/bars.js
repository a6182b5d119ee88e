// Measures the bars for bars.py, and is the only check of where they lie. The game is opened in a
// frame, since that's quick to resize. This runs in both the frame and the page around it.

// The game gets a frame only when `play` gives it one, and nothing is drawn, which would be slow.
let now = 0;
let waiting = [];
if (window !== top) {
  window.requestAnimationFrame = callback => waiting.push(callback);
  window.giveFrame = () => {
    now += 100;
    for (const callback of waiting.splice(0)) callback(now);
  };

  GPURenderPassEncoder.prototype.draw = GPURenderPassEncoder.prototype.drawIndexed = () => {};
}

let frame;
const all = selector => [...frame.contentDocument.querySelectorAll(selector)];
const advice = () => all(".advice[role=status]")[0]?.textContent;

async function play(seconds) {
  for (let frames = 0; frames < seconds * 10; frames++) {
    frame.contentWindow.giveFrame();
    await new Promise(resolve => setTimeout(resolve));
  }
}

async function openGame() {
  if (document.readyState != "complete") await new Promise(resolve => onload = resolve);
  frame = Object.assign(document.createElement("iframe"), { src: "/" });
  frame.style = "position: fixed; top: 0; left: 0; border: 0";
  document.body.append(frame);
  await new Promise(resolve => frame.onload = resolve);
  const deadline = Date.now() + 120_000;
  while (!advice()) {
    if (Date.now() > deadline) throw Error("the game didn't start");
    await play(0.1);
  }
}

async function playToVerdict() {
  all("button").find(button => button.textContent == "Call it a day").click();
  await play(30);
}

const countShown = selector => all(selector).filter(part => part.checkVisibility()).length;

function resize(width, height) {
  Object.assign(frame.style, { width: `${width}px`, height: `${height}px` });
  frame.getBoundingClientRect();
}

function middleOf(label) {
  const box = all("button").find(button => button.textContent == label).getBoundingClientRect();
  return [box.x + box.width / 2, box.y + box.height / 2];
}

function wordSizes(width, height) {
  resize(width, height);
  return all("button, h1, h2, p, li, dt").map(words => parseFloat(getComputedStyle(words).fontSize));
}

// Where framing.stet should put the path's 480 by 180 cells. It's worked out afresh, as a check.
function pathIn(width, height) {
  const [across, down, scale] = height > width
    ? [180, 480, Math.min(width / 280, height / 670)]
    : [480, 180, Math.min(width / 536, height / 310)];
  return new DOMRect((width - across * scale) / 2, (height - down * scale) / 2, across * scale, down * scale);
}

const overlap = (one, other, slack) =>
  Math.min(one.right, other.right) - Math.max(one.left, other.left) > slack
  && Math.min(one.bottom, other.bottom) - Math.max(one.top, other.top) > slack;

const holds = (outer, inner, slack) => Math.min(
  inner.left - outer.left, outer.right - inner.right, inner.top - outer.top, outer.bottom - inner.bottom,
) >= -slack;

const nameOf = part =>
  part.id || (part.matches("button, li") ? `"${part.textContent}"` : [...part.classList].pop() ?? part.role);

// Lists each part that overhangs the window, spills its words, or is on the path or another part,
// by more than `slack` pixels. It also lists each selector in `needed` that shows nothing.
function misfits(width, height, needed, slack) {
  resize(width, height);
  const found = needed.filter(selector => countShown(selector) == 0).map(selector => `${selector} isn't shown`);
  const taken = [];
  for (const part of all(".panel, .legend, .verdict > div, button, li")) {
    if (!part.checkVisibility()) continue;
    const box = part.getBoundingClientRect();
    const report = fault => found.push(`${nameOf(part)} ${fault}`);
    if (!holds(new DOMRect(0, 0, width, height), box, slack)) report("overhangs the window");
    if (part.scrollWidth > part.clientWidth || part.scrollHeight > part.clientHeight + 1) report("spills");
    if (overlap(box, pathIn(width, height), slack)) report("is on the path");
    for (const [other, otherBox] of taken) {
      if (overlap(box, otherBox, slack) && !other.contains(part)) report(`is on ${nameOf(other)}`);
    }

    taken.push([part, box]);
  }

  return found.map(fault => `${width} by ${height}: ${fault}`);
}

const misfitsIn = (windows, needed, slack) =>
  windows.flatMap(([width, height]) => misfits(width, height, needed, slack));

// Puts the widest of each selector's choices in its elements, for as long as they're measured.
function misfitsSaying(words, windows, needed, slack) {
  const pen = document.createElement("canvas").getContext("2d");
  const replaced = [];
  for (const [selector, choices] of Object.entries(words)) {
    if (countShown(selector) == 0) throw Error(`${selector} isn't shown`);
    for (const element of all(selector)) {
      pen.font = `16px ${getComputedStyle(element).fontFamily}`;
      choices.sort((one, other) => pen.measureText(other).width - pen.measureText(one).width);
      replaced.push([element, [...element.childNodes]]);
      element.replaceChildren(choices[0]);
    }
  }

  const found = misfitsIn(windows, needed, slack);
  for (const [element, children] of replaced) element.replaceChildren(...children);
  return found;
}
