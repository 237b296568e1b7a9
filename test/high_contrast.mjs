#!/usr/bin/env node
// Reads the page's pixels with forced colors, both light and dark.
import { isDeepStrictEqual } from "node:util";
import { withTab } from "./support/chromium.mjs";

function expectEqual(what, found, expected) {
  if (isDeepStrictEqual(found, expected)) return;
  console.error(`${what}: ${JSON.stringify(found)}, and not ${JSON.stringify(expected)}`);
  process.exitCode = 1;
}

// These two follow WCAG, which asks for a contrast of 3 in pictures and 4.5 in text.
function luminance(color) {
  const [red, green, blue] = color.map(part => part / 255)
    .map(part => part <= 0.04045 ? part / 12.92 : ((part + 0.055) / 1.055) ** 2.4);
  return 0.2126 * red + 0.7152 * green + 0.0722 * blue;
}

function contrast(colors) {
  const levels = colors.map(luminance);
  return (Math.max(...levels) + 0.05) / (Math.min(...levels) + 0.05);
}

const percents = (from, to) => Array.from({ length: to - from + 1 }, (_, at) => `${from + at}%`);
const majorities = ["over half", ...percents(51, 66), "two thirds", ...percents(67, 100)];

async function checkExample(tab, scheme) {
  await tab.look(scheme, true);
  const { paper, columns, chosen } = await tab.run(() => {
    const name = document.createRange();
    name.selectNode(document.querySelector(".choices [aria-pressed=true]").lastChild);
    return {
      paper: colorsIn({ x: 0, y: 0, width: 1, height: 1 })[0],
      columns: [...document.querySelectorAll(".stop")]
        .map(column => [...column.querySelectorAll(".strip")].map(colorOf)),
      chosen: { text: name.toString(), colors: colorsIn(name.getBoundingClientRect()) },
    };
  });

  const marked = strip => majorities.filter((_, at) => contrast([paper, columns[at][strip]]) >= 3);
  expectEqual(`${scheme}, a veto is marked at`, marked(0), ["two thirds", ...percents(67, 100)]);
  expectEqual(`${scheme}, no say is marked at`, marked(1), ["two thirds", "67%", "97%"]);
  expectEqual(`${scheme}, the name that can be read`, contrast(chosen.colors) >= 4.5 && chosen.text, "Halcyon");
}

await withTab(async tab => {
  for (const scheme of ["light", "dark"]) await checkExample(tab, scheme);
});
