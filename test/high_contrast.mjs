#!/usr/bin/env node
// The page in high-contrast themes, where the browser puts its own colors in place of the page's.
import { withTab } from "./chromium.mjs";

// The first valley, with Core 1 from West 11–21 m at 2020.
const game = {
  level: "novice",
  number: 1,
  this_year: 2027,
  drilled: [{ side: "west", top: 110 }],
  starts: [0, 5, 22, 7, 15],
};

function expect(isTrue, what) {
  if (isTrue) return;
  console.error(`failed: ${what}`);
  process.exitCode = 1;
}

// These two are WCAG's formulas.
function luminance(color) {
  const [r, g, b] = color.map(c => c / 255).map(c => c <= 0.04045 ? c / 12.92 : ((c + 0.055) / 1.055) ** 2.4);
  return 0.2126 * r + 0.7152 * g + 0.0722 * b;
}

function contrast(one, other) {
  const [dark, light] = [luminance(one), luminance(other)].sort((a, b) => a - b);
  return (light + 0.05) / (dark + 0.05);
}

// Whether anything in a box has a contrast of 3 to 1 with its background, the commonest color.
const standsOut = colors => colors.some(({ color }) => contrast(color, colors[0].color) >= 3);

async function checkChartKeyAndSupply(tab, theme) {
  await tab.open(game, theme, 1280);
  await tab.run(() => document.querySelector("#core-2").dispatchEvent(new FocusEvent("focus")));
  await tab.settle();

  // Columns 11 to 14 of the chart have nothing but Core 1's line.
  const [head] = await tab.boxes("#head");
  const part = (from, to, y, height) =>
    ({ x: head.x + head.width * from / 34, y: head.y + y, width: head.width * (to - from) / 34, height });
  const [line, tiedYear, looseYear] =
    await tab.colorsIn([part(11, 15, 30, 75), part(0, 2, 0, 16), part(11, 14, 0, 16)]);
  expect(standsOut(line), `the chart's line stands out in the ${theme} theme`);
  expect(standsOut(tiedYear) && standsOut(looseYear), `the ruler's years stand out in the ${theme} theme`);

  const samples = await tab.colorsIn(await tab.boxes(".legend i"));
  const looks = new Set(samples.filter(colors => colors.length > 1).map(colors => JSON.stringify(colors)));
  expect(looks.size === 5, `the key has five different samples in the ${theme} theme`);

  const cores = (await tab.colorsIn(await tab.boxes(".pips i"))).map(colors => colors[0].color);
  const unlikeSpent = cores.filter(color => contrast(color, cores[6]) >= 3);
  expect(unlikeSpent.length === 6, `the spent core is unlike the six others in the ${theme} theme`);
}

// What speaks by its colors alone: a canvas, the stars, and any empty element that's painted.
function findPictures() {
  const isPainted = ({ backgroundColor, backgroundImage, borderTopWidth }) =>
    backgroundColor !== "rgba(0, 0, 0, 0)" || backgroundImage !== "none" || borderTopWidth !== "0px";
  const elements = [...document.querySelectorAll("main *")];
  const pictures = elements.filter(it =>
    it.matches("canvas, [role=img]") || (it.matches(":empty:not(input)") && isPainted(getComputedStyle(it))));
  return pictures.map(it => ({ index: elements.indexOf(it), name: it.cloneNode().outerHTML }));
}

// The inside of each button that's in sight and can be pressed.
function findButtonFaces() {
  return [...document.querySelectorAll("button:enabled:not([aria-disabled=true])")].flatMap(button => {
    const { x, y, width, height } = button.getBoundingClientRect();
    const isInSight = button.contains(document.elementFromPoint(x + width / 2, y + height / 2));
    return isInSight ? [{ x: x + 4, y: y + 4, width: width - 8, height: height - 8 }] : [];
  });
}

async function colorsOf(tab, pictures) {
  const boxes = await tab.boxes("main *");
  return tab.colorsIn(pictures.map(({ index }) => boxes[index]));
}

const isNear = (one, other) => one.every((part, i) => Math.abs(part - other[i]) <= 8);

const shareOf = (wanted, colors) =>
  colors.filter(({ color }) => isNear(color, wanted)).reduce((sum, { share }) => sum + share, 0);

// Every picture keeps each of its main colors, including the one behind it, and every button that
// can be pressed can be read.
async function checkEverything(tab, game, width) {
  await tab.open(game, "ordinary", width);
  const pictures = await tab.run(findPictures);
  const ordinary = await colorsOf(tab, pictures);
  expect(pictures.length >= 9, "the canvases, the key's samples and the cores or stars were found");
  for (const theme of ["light", "dark"]) {
    const where = `in the ${theme} theme at ${width} pixels`;
    await tab.open(game, theme, width);
    for (const [i, colors] of (await colorsOf(tab, pictures)).entries()) {
      const main = ordinary[i].filter(({ share }) => share >= 0.03);
      const keepsColors = main.every(({ color, share }) => shareOf(color, colors) >= share / 2);
      expect(keepsColors, `${pictures[i].name} keeps its colors ${where}`);
    }

    const faces = await tab.run(findButtonFaces);
    for (const [i, colors] of (await tab.colorsIn(faces)).entries()) {
      expect(standsOut(colors), `the button at ${JSON.stringify(faces[i])} can be read ${where}`);
    }
  }
}

await withTab(async tab => {
  for (const theme of ["ordinary", "light", "dark"]) await checkChartKeyAndSupply(tab, theme);
  const fresh = { ...game, drilled: [], starts: [0, 5, 22] };
  const raft = { ...game, starts: [0, 5, 22, 18, 27] };
  const guessed = { ...game, answer: 1999 };
  for (const state of [fresh, raft, guessed]) {
    for (const width of [1280, 420]) await checkEverything(tab, state, width);
  }
});
