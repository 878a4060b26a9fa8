// Drives the built site in Chromium, for what a page test can't set: the browser's size of text.
import { spawn } from "node:child_process";
import { once } from "node:events";
import fs from "node:fs";
import http from "node:http";
import os from "node:os";
import path from "node:path";
import { setTimeout as sleep } from "node:timers/promises";

const types = { ".html": "text/html", ".js": "text/javascript", ".svg": "image/svg+xml" };

async function serve(folder) {
  const server = http.createServer((request, response) => {
    const file = path.join(folder, request.url.split("?")[0].replace(/\/$/, "/index.html"));
    if (!fs.existsSync(file)) return response.writeHead(404).end();
    response.writeHead(200, { "content-type": types[path.extname(file)] }).end(fs.readFileSync(file));
  });

  await once(server.listen(0, "127.0.0.1"), "listening");
  return server;
}

// Returns a function that sends a DevTools command, and waits for its answer.
function connect(chromium) {
  const waiting = new Map();
  let unread = "", id = 0;
  chromium.stdio[4].setEncoding("utf8").on("data", text => {
    const messages = (unread + text).split("\0");
    unread = messages.pop();
    for (const message of messages.map(each => JSON.parse(each))) waiting.get(message.id)?.(message);
  });

  return async (method, params = {}, sessionId) => {
    chromium.stdio[3].write(JSON.stringify({ id: ++id, method, params, sessionId }) + "\0");
    const { result, error } = await new Promise(resolve => waiting.set(id, resolve));
    if (error) throw new Error(`${method}: ${error.message}`);
    return result;
  };
}

// This runs in the page, whose frames then come only by `nextFrame`, a quarter of a second apart.
function holdFrames() {
  let callbacks = [], now = 0;
  window.requestAnimationFrame = callback => callbacks.push(callback);
  window.nextFrame = () => {
    now += 250;
    for (const callback of callbacks.splice(0)) callback(now);
    return new Promise(resolve => setTimeout(resolve));
  };
}

async function openTab(send, address, textPixels) {
  const { browserContextId } = await send("Target.createBrowserContext");
  const { targetId } = await send("Target.createTarget", { url: "about:blank", browserContextId });
  const { sessionId } = await send("Target.attachToTarget", { targetId, flatten: true });
  const command = (method, params) => send(method, params, sessionId);

  // Calls a function in the page.
  async function run(code, ...values) {
    const expression = `(${code})(...${JSON.stringify(values)})`;
    const answer = await command("Runtime.evaluate", { expression, awaitPromise: true, returnByValue: true });
    if (answer.exceptionDetails) throw new Error(answer.exceptionDetails.exception.description);
    return answer.result.value;
  }

  await command("Page.enable");
  await command("Page.setFontSizes", { fontSizes: { standard: textPixels } });
  await command("Page.addScriptToEvaluateOnNewDocument", { source: `(${holdFrames})()` });
  await command("Emulation.setFocusEmulationEnabled", { enabled: true });
  await command("Emulation.setEmulatedMedia", {
    features: [{ name: "prefers-reduced-motion", value: "reduce" }],
  });
  await command("Page.navigate", { url: address });
  while (!await run(() => document.querySelector("main") !== null)) await sleep(50);
  return {
    run,
    click: selector => run(target => document.querySelector(target).click(), selector),
    resize: (width, height) =>
      command("Emulation.setDeviceMetricsOverride", { width, height, deviceScaleFactor: 1, mobile: false }),
  };
}

// Calls `check` with a function that opens a tab, in a browser with nothing saved.
export async function withBrowser(check) {
  const server = await serve(process.env.SITE);
  const profile = fs.mkdtempSync(path.join(os.tmpdir(), "hero-"));
  const flags = ["--headless", "--remote-debugging-pipe", "--mute-audio", `--user-data-dir=${profile}`];

  // Chromium won't start its sandbox as root.
  if (process.getuid() === 0 || process.env.STET_NO_BROWSER_SANDBOX) flags.push("--no-sandbox");
  const chromium = spawn(process.env.CHROME_PATH ?? "chromium", flags, {
    stdio: ["ignore", "ignore", "ignore", "pipe", "pipe"],
  });
  const send = connect(chromium);
  const origin = `http://127.0.0.1:${server.address().port}`;

  // Chromium goes too, when its pipe closes.
  setTimeout(() => { throw new Error("the page took over five minutes"); }, 300_000).unref();
  try {
    await check((query, textPixels) => openTab(send, `${origin}/${query}`, textPixels));
  } finally {
    send("Browser.close");
    await once(chromium, "exit");
    server.close();
    fs.rmSync(profile, { recursive: true, force: true, maxRetries: 5 });
  }
}
