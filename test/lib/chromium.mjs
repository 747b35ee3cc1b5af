// Serves the built site, and drives it in Chromium in real time.
import assert from "node:assert/strict";
import { spawn } from "node:child_process";
import { once } from "node:events";
import { mkdtemp, readFile, rm, writeFile } from "node:fs/promises";
import { createServer } from "node:http";
import { tmpdir } from "node:os";
import { join } from "node:path";
import { setTimeout as sleep } from "node:timers/promises";

export const network = { isOffline: false };

async function serveSite() {
  const server = createServer(async (request, response) => {
    if (network.isOffline) return request.socket.destroy();
    const path = new URL(request.url, "http://127.0.0.1").pathname;
    const body = await readFile(join(process.env.SITE, path === "/" ? "index.html" : path)).catch(() => null);
    response.writeHead(body ? 200 : 404, { "content-type": path === "/" ? "text/html" : "text/javascript" });
    response.end(body);
  });
  await once(server.listen(0, "127.0.0.1").unref(), "listening");
  return `http://127.0.0.1:${server.address().port}`;
}

// Returns a function that sends a DevTools command, and waits for its result.
function connectTo(chromium) {
  const waiting = [];
  let unread = "";
  chromium.stdio[4].setEncoding("utf8").on("data", (text) => {
    const messages = (unread + text).split("\0");
    unread = messages.pop();
    for (const { id, result } of messages.map((it) => JSON.parse(it))) waiting[id]?.(result);
  });
  return (method, params, sessionId) =>
    new Promise((resolve) => {
      const id = waiting.push(resolve) - 1;
      chromium.stdio[3].write(JSON.stringify({ id, method, params, sessionId }) + "\0");
    });
}

// This runs in the page before its own script.
function installHands() {
  window.button = (text) => [...document.querySelectorAll("button")].find((it) => it.textContent.trim() === text);
  window.slide = (label, value) =>
    Object.assign(document.querySelector(`input[aria-label=${label}]`), { value }).dispatchEvent(
      new Event("input", { bubbles: true }),
    );
  window.breathe = () => new Promise((resolve) => setTimeout(resolve, 5));
  window.stall = (seconds) => {
    for (const end = performance.now() + 1000 * seconds; performance.now() < end; );
  };
}

// Each tab has a process of its own, so that it can't hold up another.
async function openTab(sendToBrowser, site) {
  const { browserContextId } = await sendToBrowser("Target.createBrowserContext");
  const { targetId } = await sendToBrowser("Target.createTarget", { url: "about:blank", browserContextId });
  const { sessionId } = await sendToBrowser("Target.attachToTarget", { targetId, flatten: true });
  const send = (method, params) => sendToBrowser(method, params, sessionId);
  const run = async (expression) =>
    (await send("Runtime.evaluate", { expression, userGesture: true, returnByValue: true, awaitPromise: true }))?.result
      .value;
  const tab = {
    send,
    run,
    visit: (path) => send("Page.navigate", { url: site + path }),
    install: (script) => send("Page.addScriptToEvaluateOnNewDocument", { source: `(${script})()` }),
    close: () => sendToBrowser("Target.disposeBrowserContext", { browserContextId }),
    press: (label) => run(`button("${label}").click()`),
    async expectSoon(what, condition) {
      for (let tries = 0; !(await run(condition)); tries += 1) {
        assert(tries < 300, `It never happened that ${what}.`);
        await sleep(100);
      }
    },
    expectWords: (words) =>
      tab.expectSoon(`the page says "${words}"`, `document.body.textContent.includes(${JSON.stringify(words)})`),
  };
  await send("Page.enable");
  await tab.install(installHands);
  return tab;
}

// Calls `test` with a function that opens a blank tab.
export async function withChromium(test) {
  const profile = await mkdtemp(join(tmpdir(), "forty-voices-"));
  const flags = ["--headless", "--mute-audio", "--remote-debugging-pipe", `--user-data-dir=${profile}`];

  // Chromium's own sandbox isn't available to root, which is who a container's tests run as.
  if (process.getuid?.() === 0) flags.push("--no-sandbox");

  const chromium = spawn(process.env.CHROME_PATH ?? "chromium", flags, {
    stdio: ["ignore", "ignore", "ignore", "pipe", "pipe"],
  });

  try {
    await once(chromium, "spawn");
    const [send, site] = [connectTo(chromium), await serveSite()];
    await test(() => openTab(send, site));
  } catch (error) {
    if (error.code !== "ENOENT") throw error;
    await writeFile(process.env.SKIP_FILE, "Chromium isn't installed.");
  } finally {
    if (chromium.pid && chromium.kill()) await once(chromium, "close");
    await rm(profile, { recursive: true, force: true, maxRetries: 10 });
  }
}
