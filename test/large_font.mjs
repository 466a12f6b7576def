#!/usr/bin/env node
// Reads the replay's list in a Chromium whose font is 20 pixels, which a page test can't set.
import assert from "node:assert/strict";
import { spawn } from "node:child_process";
import { once } from "node:events";
import { mkdtempSync, readFileSync, rmSync } from "node:fs";
import { createServer } from "node:http";
import { tmpdir } from "node:os";
import { extname, join } from "node:path";

const types = { ".html": "text/html", ".js": "text/javascript", ".css": "text/css", ".svg": "image/svg+xml" };

const server = createServer((request, response) => {
  const file = join(process.env.SITE, request.url === "/" ? "index.html" : request.url);
  try {
    response.setHeader("content-type", types[extname(file)] ?? "text/plain").end(readFileSync(file));
  } catch {
    response.writeHead(404).end();
  }
}).listen(0, "127.0.0.1");

await once(server, "listening");
const profile = mkdtempSync(join(tmpdir(), "large-font-"));

const chromium = spawn(process.env.CHROME_PATH ?? "chromium", [
  "--headless", "--remote-debugging-pipe", `--user-data-dir=${profile}`, "--blink-settings=defaultFontSize=20",
  ...(process.env.STET_NO_BROWSER_SANDBOX === "1" ? ["--no-sandbox"] : []),
], { stdio: ["ignore", "ignore", "ignore", "pipe", "pipe"], timeout: 300_000 });

// Chromium's messages are JSON, and each ends in a zero byte.
let unread = "", last_id = 0;
chromium.stdio[4].setEncoding("utf8").on("data", text => {
  const messages = (unread + text).split("\0");
  unread = messages.pop();
  for (const message of messages.map(text => JSON.parse(text))) {
    chromium.emit(message.method ? `${message.method} ${message.sessionId}` : `reply ${message.id}`, message);
  }
});

const gone = once(chromium, "exit");

async function send(method, params, sessionId) {
  chromium.stdio[3].write(JSON.stringify({ id: ++last_id, method, params, sessionId }) + "\0");
  const [reply] = await Promise.race([once(chromium, `reply ${last_id}`), gone]);
  assert(reply?.result, `${method} failed: ${JSON.stringify(reply)}`);
  return reply.result;
}

// This runs in the page. It rides to the end, and then scrolls through the list from its top.
async function ride_and_read(table, aim) {
  const find = selector => document.querySelector(selector);
  const all = selector => [...document.querySelectorAll(selector)];
  const frame = () => new Promise(requestAnimationFrame);
  const until = async is_so => { do { await frame(); await frame(); } while (!is_so()); };
  const click = async selector => { await until(() => find(selector)); find(selector).click(); };

  if (table) {
    await click("header > button:last-child");
    await click(`[aria-label="${table}"]`);
  }

  await until(() => find("h2")?.textContent.endsWith(table ?? "A Shared Table"));
  find("[aria-label=Aim]").value = aim;
  find("[aria-label=Aim]").dispatchEvent(new Event("input", { bubbles: true }));
  await click("#proceed");
  await until(() => find(".replay"));
  await until(() => true);

  const list = find("#boundary-rows");
  const latest = find("tr:has([aria-current])")?.getBoundingClientRect();
  const has_kept_up = latest?.top >= find("th").getBoundingClientRect().bottom - 0.5
    && latest.bottom <= list.getBoundingClientRect().bottom + 0.5;

  const rows = new Set(), cut = new Set();
  for (let top = 0; top < list.scrollHeight; top += list.clientHeight / 2) {
    list.scrollTop = top;
    await until(() => true);
    for (const row of all("tbody tr")) rows.add(row.innerText.replace(/\s+/g, " ").trim());
    for (const part of all("html, #boundary-rows, th, td")) {
      if (part.scrollWidth > part.clientWidth) cut.add(`${part.tagName} ${part.textContent.slice(0, 20)}`);
    }
  }

  return { font: getComputedStyle(find("html")).fontSize, has_kept_up, rows: [...rows], cut: [...cut] };
}

// Checks that no row is cut, missing or out of order, and that the last was in view at the end.
async function check({ width, height, mobile }, { table, link = "", aim, count, samples }) {
  const { browserContextId } = await send("Target.createBrowserContext");
  const { targetId } = await send("Target.createTarget", { url: "about:blank", browserContextId });
  const { sessionId } = await send("Target.attachToTarget", { targetId, flatten: true });
  const tell = (method, params) => send(method, params, sessionId);
  await tell("Emulation.setDeviceMetricsOverride", { width, height, mobile, deviceScaleFactor: 1 });
  await tell("Emulation.setTouchEmulationEnabled", { enabled: mobile });
  await tell("Page.enable");

  // Frames seem ten times as far apart, so a ride is soon over.
  await tell("Page.addScriptToEvaluateOnNewDocument", {
    source: "{ const ask = requestAnimationFrame; requestAnimationFrame = then => ask(now => then(now * 10)) }",
  });

  const loaded = once(chromium, `Page.loadEventFired ${sessionId}`);
  await tell("Page.navigate", { url: `http://127.0.0.1:${server.address().port}/${link}` });
  await Promise.race([loaded, gone]);
  const expression = `(${ride_and_read})(${JSON.stringify(table)}, ${aim})`;
  const { result } = await tell("Runtime.evaluate", { expression, awaitPromise: true, returnByValue: true });
  await send("Target.disposeBrowserContext", { browserContextId });

  console.log(`${table ?? link}, at ${width} by ${height}`);
  const { rows, ...rest } = result.value;
  assert.deepEqual(rest, { font: "20px", has_kept_up: true, cut: [] });
  assert.deepEqual(rows.map(row => parseInt(row)), Array.from({ length: count }, (_, i) => i + 1));
  for (const sample of samples) assert.equal(rows[parseInt(sample) - 1], sample);
}

const desk = { width: 1280, height: 800, mobile: false }, phone = { width: 390, height: 844, mobile: true };
const grenadine = { table: "Neat Grenadine", aim: 137, count: 24, samples: ["17 Syrup → Air reflects 43.0° 43.0°"] };

// These have the widest rows, and a list that's too long to be drawn all at once.
const diamonds = {
  link: "#table=water,31_block,diamond,8,60,20,0_block,crystal,8,68,20,0_block,diamond,8,76,20,0_end",
  aim: 80,
  count: 6,
  samples: ["4 Diamond → Crystal bends 6.3° 9.0°"],
};

const merry_go_round = {
  link: "#table=syrup,18_block,air,8,17,12,0_prism,diamond,12,20,12,0_block,diamond,8,56,16,0"
    + "_prism,glass,12,48,12,90_prism,glass,8,88,13,53_end",
  aim: 90,
  count: 219,
  samples: [],
};

try {
  for (const ride of [grenadine, diamonds, merry_go_round]) {
    await Promise.all([desk, phone].map(screen => check(screen, ride)));
  }
} finally {
  server.close();
  await send("Browser.close").catch(() => {});
  await gone;
  rmSync(profile, { recursive: true, force: true, maxRetries: 5 });
}
