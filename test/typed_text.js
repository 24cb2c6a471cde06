// What typed_text.py asks of a page. It goes by what's drawn, and not by the page's classes.

// Waits until the page has stopped moving.
async function settle() {
  document.body.style.caretColor = "transparent";
  await Promise.allSettled(document.getAnimations().map(it => it.finished));
  for (let i = 0; i < 2; i++) await new Promise(requestAnimationFrame);
}

// Whatever is open in front of the page hides the rest.
function front() {
  const open = document.querySelectorAll("dialog[open], [role=menu]");
  return [...open].findLast(it => it.checkVisibility()) ?? document.body;
}

function isCovered() {
  return front() !== document.body;
}

// Presses the control whose label begins with this, if it's there yet.
function press(label) {
  const control = [...front().querySelectorAll("button, input, label, summary")].find(
    it => !it.disabled && (it.ariaLabel ?? it.textContent).trim().startsWith(label),
  );
  control?.click();
  return !!control;
}

// Returns what's in it.
function selectField() {
  const field = document.querySelector("textarea");
  field.focus();
  field.select();
  return field.value;
}

function isStored(text) {
  return Object.values(localStorage).some(it => it.includes(text));
}

function textNodes() {
  const walker = document.createTreeWalker(front(), NodeFilter.SHOW_TEXT), nodes = [];
  while (walker.nextNode()) nodes.push(walker.currentNode);
  return nodes.filter(it => it.parentElement.checkVisibility() && !it.parentElement.closest("textarea"));
}

function ancestors(node) {
  return node.parentElement ? [node.parentElement, ...ancestors(node.parentElement)] : [];
}

// The boxes that a text or an element fills, less any part that's scrolled away or cut off.
function boxesOf(node) {
  const range = new Range();
  range.selectNode(node);
  const limits = ancestors(node)
    .filter(it => getComputedStyle(it).overflow !== "visible")
    .map(it => it.getBoundingClientRect());
  return [...range.getClientRects()].map(box => {
    const inner = (pick, side) => pick(...[box, ...limits].map(it => it[side]));
    const [left, top] = [inner(Math.max, "left"), inner(Math.max, "top")];
    return { left, top, right: inner(Math.min, "right"), bottom: inner(Math.min, "bottom") };
  });
}

// ## Ink

const isStacked = node => /\p{M}{20}/u.test(node.data);
let undoing = [];

// A picture that's taken after this lacks just the ink of the stacked texts. Returns how many there are.
function hideStacked() {
  const stacked = textNodes().filter(isStacked);
  for (const node of stacked) {
    const cover = document.createElement("span");
    cover.style.cssText = "all: unset; color: transparent";
    node.replaceWith(cover);
    cover.append(node);
    undoing.push(() => cover.replaceWith(node));
  }

  return stacked.length;
}

// One that's taken after this has any ink that was cut off this text. Says whether it could differ.
function uncut(text) {
  for (const element of textNodes().filter(it => it.data.includes(text)).flatMap(ancestors)) {
    const { overflow, clipPath } = getComputedStyle(element), was = element.style.cssText;
    if (!overflow.includes("clip") && clipPath === "none") continue;
    element.style.cssText += "; overflow: visible; clip-path: none";
    undoing.push(() => (element.style.cssText = was));
  }

  return undoing.length > 0;
}

function undo() {
  for (const step of undoing.splice(0).reverse()) step();
}

async function pixelsOf(png) {
  const image = await createImageBitmap(new Blob([Uint8Array.from(atob(png), c => c.charCodeAt(0))]));
  const canvas = new OffscreenCanvas(image.width, image.height).getContext("2d");
  canvas.drawImage(image, 0, 0);
  return canvas.getImageData(0, 0, image.width, image.height).data;
}

// Returns a test of whether two pictures differ in a box. A curve's shades can come out a level or
// two apart each time that it's drawn, so it takes more than that.
async function comparing(png, otherPng) {
  const [a, b] = [await pixelsOf(png), await pixelsOf(otherPng)];
  return ({ left, top, right, bottom }) => {
    for (let y = Math.ceil(top); y < Math.floor(bottom); y++) {
      const row = y * innerWidth;
      for (let i = 4 * (row + Math.ceil(left)); i < 4 * (row + Math.floor(right)); i++) {
        if (Math.abs(a[i] - b[i]) > 4) return true;
      }
    }
  };
}

async function differ(png, otherPng) {
  return !!(await comparing(png, otherPng))({ left: 0, top: 0, right: innerWidth, bottom: innerHeight });
}

// The other texts and controls that look different in these two pictures.
async function drawnOver(png, otherPng) {
  const differs = await comparing(png, otherPng);
  const [stacked, others] = [textNodes().filter(isStacked), textNodes().filter(it => !isStacked(it))];
  const controls = [...front().querySelectorAll("button, input, select, textarea")].filter(
    control => control.checkVisibility() && !stacked.some(it => control.contains(it)),
  );
  return [...others.filter(it => it.data.trim()), ...controls]
    .filter(it => boxesOf(it).some(differs))
    .map(it => (it.textContent || it.tagName).slice(0, 40));
}

// How far the page, or what's in front of it, runs past the window's right edge and its bottom.
function excess() {
  const page = isCovered() ? front() : document.documentElement;
  return [page.scrollWidth - page.clientWidth, page.scrollHeight - page.clientHeight];
}

// ## Direction

// Finds these pieces wherever they come one after another. For each place, says whether each piece
// that shares a line with the one before is on the right side of it.
function areInOrder(pieces, direction) {
  const nodes = textNodes();
  const places = nodes.flatMap(node => node.data.split("").map((_, at) => [node, at]));
  const pattern = pieces.map(it => `(${it.replaceAll(".", "\\.")})`).join("\\s*");
  return [...nodes.map(it => it.data).join("").matchAll(new RegExp(pattern, "dg"))].map(match => {
    const boxes = match.indices.slice(1).map(([start, end]) => {
      const [range, [last, at]] = [new Range(), places[end - 1]];
      range.setStart(...places[start]);
      range.setEnd(last, at + 1);
      return range.getBoundingClientRect();
    });

    return boxes.slice(1).every((box, i) => {
      const [before, middle] = [boxes[i], (box.top + box.bottom) / 2];
      const isOnItsLine = before.top < middle && middle < before.bottom;
      return !isOnItsLine || (box.left < before.left) === (direction === "rtl");
    });
  });
}

// A script can't see where a field draws its words, so this asks the browser how it lays them out.
function fieldsWithFixedDirection() {
  return [...front().querySelectorAll("textarea, input[name=name], input[type=search]")]
    .filter(it => !it.matches("input[dir=auto]") && getComputedStyle(it).unicodeBidi !== "plaintext")
    .map(it => it.ariaLabel ?? it.labels[0].textContent);
}
