// Opens the built site in Chromium, for what Stet's own test browser can't do, such as forced colors.
import { spawn } from "node:child_process";
import { once } from "node:events";
import fs from "node:fs";
import http from "node:http";
import os from "node:os";
import path from "node:path";

const { SITE, CHROME, CHROME_PATH } = process.env;

function serveSite() {
  return http.createServer((request, response) => {
    const file = path.join(SITE, request.url === "/" ? "index.html" : request.url);
    if (!fs.existsSync(file)) return response.writeHead(404).end();
    response.writeHead(200, { "content-type": file.endsWith(".js") ? "text/javascript" : "text/html" });
    response.end(fs.readFileSync(file));
  }).listen(0, "127.0.0.1");
}

// Returns a function that sends a DevTools command, and gives its answer.
function connect(chromium) {
  const waiting = [];
  let unread = "";
  chromium.stdio[4].setEncoding("utf8").on("data", text => {
    const messages = (unread + text).split("\0");
    unread = messages.pop();
    for (const message of messages.map(JSON.parse)) waiting[message.id]?.(message);
  });

  return (method, params, sessionId) => new Promise((resolve, reject) => {
    const id = waiting.push(({ result, error }) => error ? reject(Error(error.message)) : resolve(result)) - 1;
    chromium.stdio[3].write(JSON.stringify({ id, method, params, sessionId }) + "\0");
  });
}

// These two run in the page.
async function settle() {
  const frame = () => new Promise(requestAnimationFrame);
  do await frame(); while (!document.querySelector(".strip"));
  await Promise.allSettled(document.getAnimations().map(animation => animation.finished));
}

async function keepPicture(base64) {
  const picture = await createImageBitmap(new Blob([Uint8Array.from(atob(base64), it => it.charCodeAt())]));
  const canvas = new OffscreenCanvas(picture.width, picture.height).getContext("2d");
  canvas.drawImage(picture, 0, 0);
  window.colorsIn = ({ x, y, width, height }) => {
    const { data } = canvas.getImageData(x, y, width, height);
    return Array.from({ length: data.length / 4 }, (_, at) => [...data.slice(4 * at, 4 * at + 3)]);
  };
  window.colorOf = element => {
    const { x, y, width, height } = element.getBoundingClientRect();
    return colorsIn({ x: x + width / 2, y: y + height / 2, width: 1, height: 1 })[0];
  };
}

// Calls `steps` with a tab that has the example, in a window that's tall enough for all of it.
export async function withTab(steps) {
  const server = serveSite();
  await once(server, "listening");
  const profile = fs.mkdtempSync(path.join(os.tmpdir(), "chromium-"));
  const chromium = spawn(
    CHROME_PATH || CHROME || "chromium",
    ["--headless", "--no-sandbox", "--remote-debugging-pipe", `--user-data-dir=${profile}`],
    { stdio: ["ignore", "ignore", "ignore", "pipe", "pipe"], timeout: 180_000 },
  );
  const closed = once(chromium, "close").finally(() => server.close().closeAllConnections());
  const command = connect(chromium);
  try {
    const { targetId } = await command("Target.createTarget", { url: "about:blank" });
    const { sessionId } = await command("Target.attachToTarget", { targetId, flatten: true });
    const send = (method, params) => command(method, params, sessionId);

    // Calls a function in the page.
    async function run(code, argument) {
      const expression = `(${code})(${JSON.stringify(argument)})`;
      const answer = await send("Runtime.evaluate", { expression, awaitPromise: true, returnByValue: true });
      if (answer.exceptionDetails) throw Error(answer.result.description);
      return answer.result.value;
    }

    // Takes a picture in these colors, which the page can then read by `colorOf` and `colorsIn`.
    async function look(scheme, isForced) {
      await send("Emulation.setEmulatedMedia", { features: [
        { name: "prefers-color-scheme", value: scheme },
        { name: "forced-colors", value: isForced ? "active" : "none" },
      ] });
      await run(settle);
      await run(keepPicture, (await send("Page.captureScreenshot")).data);
    }

    await send("Emulation.setDeviceMetricsOverride", { width: 1280, height: 5000, deviceScaleFactor: 1, mobile: false });
    await send("Page.navigate", { url: `http://127.0.0.1:${server.address().port}/` });
    await run(settle);
    await steps({ run, look });
  } finally {
    command("Browser.close");
    await closed;
    fs.rmSync(profile, { recursive: true, force: true, maxRetries: 5 });
  }
}
