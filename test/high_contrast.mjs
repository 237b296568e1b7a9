#!/usr/bin/env node
// Reads the page's pixels with forced colors, both light and dark.
import { isDeepStrictEqual } from "node:util";
import { withTab } from "./support/chromium.mjs";

function expectEqual(what, found, expected) {
  if (isDeepStrictEqual(found, expected)) return;
  console.error(`${what}: ${JSON.stringify(found)}, and not ${JSON.stringify(expected)}`);
  process.exitCode = 1;
}

// These two follow WCAG, which asks for a contrast of 3 in pictures and 4.5 in text.
function luminance(color) {
  const [red, green, blue] = color.map(part => part / 255)
    .map(part => part <= 0.04045 ? part / 12.92 : ((part + 0.055) / 1.055) ** 2.4);
  return 0.2126 * red + 0.7152 * green + 0.0722 * blue;
}

function contrast(colors) {
  const levels = colors.map(luminance);
  return (Math.max(...levels) + 0.05) / (Math.min(...levels) + 0.05);
}

const percents = (from, to) => Array.from({ length: to - from + 1 }, (_, at) => `${from + at}%`);
const majorities = ["over half", ...percents(51, 66), "two thirds", ...percents(67, 100)];

async function checkExample(tab, scheme) {
  await tab.look(scheme, true);
  const { paper, columns, chosen } = await tab.run(() => {
    const name = document.createRange();
    name.selectNode(document.querySelector(".choices [aria-pressed=true]").lastChild);
    return {
      paper: colorsIn({ x: 0, y: 0, width: 1, height: 1 })[0],
      columns: [...document.querySelectorAll(".stop")]
        .map(column => [...column.querySelectorAll(".strip")].map(colorOf)),
      chosen: { text: name.toString(), colors: colorsIn(name.getBoundingClientRect()) },
    };
  });

  const marked = strip => majorities.filter((_, at) => contrast([paper, columns[at][strip]]) >= 3);
  expectEqual(`${scheme}, a veto is marked at`, marked(0), ["two thirds", ...percents(67, 100)]);
  expectEqual(`${scheme}, no say is marked at`, marked(1), ["two thirds", "67%", "97%"]);
  expectEqual(`${scheme}, the name that can be read`, contrast(chosen.colors) >= 4.5 && chosen.text, "Halcyon");
}

// A mark is anything that has a color and no words, so one that's added later is checked too.
function findMarks() {
  window.marks = [...document.querySelectorAll("main *")].filter(element =>
    !element.textContent && !element.matches("input") && Math.min(element.offsetWidth, element.offsetHeight) >= 2
      && getComputedStyle(element).backgroundColor !== "rgba(0, 0, 0, 0)");
}

// Each mark's panel and color, and the color round it. A border shows even if those two are alike.
function readMarks() {
  return marks.map(mark => {
    const panel = mark.closest(".panel");
    const { x, y } = panel.getBoundingClientRect();
    const paper = colorsIn({ x: x + 4, y: y + 20, width: 1, height: 1 })[0];
    const name = `#${panel.id} .${mark.classList[0] ?? mark.tagName}`;
    const hasBorder = getComputedStyle(mark).borderTopWidth !== "0px";
    return { name, panel: panel.id, color: colorOf(mark), paper, hasBorder };
  });
}

function readWords() {
  const walker = document.createTreeWalker(document.querySelector(".page"), NodeFilter.SHOW_TEXT), found = [];
  while (walker.nextNode()) {
    const { data: text, parentElement } = walker.currentNode, range = document.createRange();
    range.selectNode(walker.currentNode);
    const [box] = range.getClientRects();
    if (box && /\w\w/.test(text) && !parentElement.closest(".sr-only, :disabled")) {
      found.push({ text, colors: [...new Set(colorsIn(box).map(String))].map(it => it.split(",")) });
    }
  }

  return found;
}

const differ = (one, other) => one.some((part, at) => Math.abs(part - other[at]) > 24);

// Whatever can be told apart in ordinary colors still can be, and every word can be read.
async function checkWholePage(tab, scheme) {
  await tab.look(scheme, false);
  await tab.run(findMarks);
  const ordinary = await tab.run(readMarks);
  await tab.look(scheme, true);
  const forced = await tab.run(readMarks);
  const shows = mark => mark.hasBorder || differ(mark.color, mark.paper);
  const isLost = (mark, at) => shows(mark) && !shows(forced[at])
    || ordinary.some((other, there) =>
      other.panel === mark.panel && differ(mark.color, other.color) && !differ(forced[at].color, forced[there].color));
  expectEqual(`${scheme}, there are marks to check`, ordinary.length > 150, true);
  expectEqual(`${scheme}, the marks that are lost`, [...new Set(ordinary.filter(isLost).map(mark => mark.name))], []);

  const faint = (await tab.run(readWords)).filter(words => contrast(words.colors) < 4.5);
  expectEqual(`${scheme}, the words that are faint`, faint.map(words => words.text), []);
}

// Makes a bloc, picks another employer, and has the trial vote fail.
function useThePage() {
  for (const target of [".bloc input", ".choices button", ".vote"]) document.querySelector(target).click();
}

await withTab(async tab => {
  const schemes = ["light", "dark"];
  for (const scheme of schemes) await checkExample(tab, scheme);
  for (const scheme of schemes) await checkWholePage(tab, scheme);
  await tab.run(useThePage);
  for (const scheme of schemes) await checkWholePage(tab, scheme);
});
