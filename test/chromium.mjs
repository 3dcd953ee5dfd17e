// Drives Chromium by its DevTools protocol, for what a scene can't do: print on paper, or keep a
// tab open while the server is upgraded.
import { spawn } from "node:child_process";
import { mkdtempSync, rmSync, writeFileSync } from "node:fs";
import { tmpdir } from "node:os";
import { join } from "node:path";
import { setTimeout as sleep } from "node:timers/promises";

export async function becomesTrue(seconds, condition) {
  for (const end = Date.now() + seconds * 1000; Date.now() < end; await sleep(100)) {
    if (await condition()) return true;
  }

  return false;
}

// As test/play.sh is, the script is skipped on a machine that has no Chromium.
function skip() {
  if (!process.env.SKIP_FILE) throw new Error("Chromium isn't on the PATH.");
  writeFileSync(process.env.SKIP_FILE, "Chromium isn't on the PATH.");
  process.exit(0);
}

export async function withChromium(work) {
  const profile = mkdtempSync(join(tmpdir(), "chromium-"));

  // It only opens this project's own page, and its sandbox doesn't start as root.
  const flags = ["--headless", "--no-sandbox", "--remote-debugging-pipe", "--lang=en-US"];
  const child = spawn("chromium", [...flags, `--user-data-dir=${profile}`], {
    stdio: ["ignore", "ignore", "ignore", "pipe", "pipe"],
  });

  await new Promise(resolve => child.on("spawn", resolve).on("error", skip));
  const ended = new Promise(resolve => child.on("close", resolve));
  const send = connect(child.stdio[3], child.stdio[4], ended);
  try {
    await work({ openTab: (person, address) => openTab(send, person, address) });
  } finally {
    send("Browser.close").catch(() => {});
    await ended;
    rmSync(profile, { recursive: true, force: true, maxRetries: 5 });
  }
}

function connect(input, output, ended) {
  const waiting = new Map();
  let lastId = 0, unread = "";
  output.setEncoding("utf8").on("data", text => {
    const messages = (unread + text).split("\0");
    unread = messages.pop();
    for (const message of messages.map(it => JSON.parse(it))) {
      waiting.get(message.id)?.(message);
      waiting.delete(message.id);
    }
  });

  return async (method, params = {}, sessionId = undefined) => {
    input.write(JSON.stringify({ id: ++lastId, method, params, sessionId }) + "\0");
    const reply = await Promise.race([new Promise(resolve => waiting.set(lastId, resolve)), ended]);
    if (!reply?.result) throw new Error(`${method}: ${reply?.error?.message ?? "Chromium ended"}`);
    return reply.result;
  };
}

// Each tab has a window and cookies of its own, so none is hidden, or shares another's connection.
async function openTab(sendToBrowser, person, address) {
  const { browserContextId } = await sendToBrowser("Target.createBrowserContext");
  const { targetId } = await sendToBrowser("Target.createTarget", { url: "", browserContextId });
  const { sessionId } = await sendToBrowser("Target.attachToTarget", { targetId, flatten: true });
  const send = (method, params) => sendToBrowser(method, params, sessionId);
  const run = async expression =>
    (await send("Runtime.evaluate", { expression, returnByValue: true })).result.value;

  const text = async () => (await run("document.body?.innerText").catch(() => "")) ?? "";
  const visit = async url => {
    await send("Page.navigate", { url });
    if (!await becomesTrue(30, text)) throw new Error(`${url} stayed blank`);
  };

  for (const [name, value] of person.cookies.map(it => it.split("="))) {
    await send("Network.setCookie", { name, value, url: person.site });
  }

  await visit(person.site + address);
  return { send, run, text, visit };
}
