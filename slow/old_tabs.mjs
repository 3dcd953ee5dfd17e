#!/usr/bin/env node
// Leaves a tab open on each screen of an earlier release, upgrades the server under it, and makes
// an exception for Mia. A tab then has to read as a reloaded one does, or say that it's out of
// date.
//
// Run it from the project's top. It builds each release from git, which takes a minute apiece.
import { execSync } from "node:child_process";
import { mkdirSync, mkdtempSync, readFileSync, rmSync, writeFileSync } from "node:fs";
import { tmpdir } from "node:os";
import { join } from "node:path";
import { setTimeout as sleep } from "node:timers/promises";
import { becomesTrue, withChromium } from "../test/chromium.mjs";
import { addQuestion, give, okafors, settle, startServer, years } from "../test/okafors.mjs";

// The first release, the last before exceptions, and the last that never checked a page's age.
const releases = ["031dd73", "f9e9697", "db3731f"];
const port = process.env.PORT ?? 8089;
const scratch = mkdtempSync(join(tmpdir(), "old-tabs-"));

function build(name, archive, change = () => {}) {
  const folder = join(scratch, name);
  mkdirSync(folder);
  execSync(`${archive} | tar -x -C "${folder}"`);
  change(folder);
  execSync("stet build", { cwd: folder, stdio: "pipe" });
  return join(folder, "tmp/main");
}

const saysOutOfDate = text => text.includes("out of date");

async function dismissNotices(tab) {
  await tab.run(`for (const button of document.querySelectorAll("button")) {
    if (button.innerText === "Dismiss") button.click();
  }`);
  await sleep(300);
}

// Gives the screens that went wrong.
async function upgrade(browser, older, newer) {
  const data = join(mkdtempSync(join(scratch, "server-")), "data");
  let server = await startServer(older, port, data);
  const home = await okafors(server);
  const plain = { limits: years(1, 3), note: "" };
  const peanuts = await settle(home, "Eat peanut butter", plain);
  const soon = { limits: years(1, 7), note: "" };
  const oven = await addQuestion(home, "Use the oven");
  await give(home, home.ann, oven, null, plain);
  await give(home, home.tom, oven, null, soon);

  const page = `/questions/${peanuts.id}`;
  const screens = [
    ...["", page, "/questions", "/coming-up?within=two_years"].map(it => [home.nia, it]),
    ...[page, "/differences", "/to-answer"].map(it => [home.tom, it]),
  ];

  const tabs = [];
  for (const [person, address] of screens) {
    tabs.push({ person, tab: await browser.openTab(person, home.book + address) });
  }

  // This one comes to the question by Back, which shows what it last had.
  const returning = await browser.openTab(home.nia, home.book + page);
  tabs.push({ person: home.nia, tab: returning });
  await sleep(2000);
  await returning.run(`document.querySelector("nav a").click()`);
  await sleep(1000);

  await server.stop();
  server = await startServer(newer, port, data);
  const allergy = { child_id: home.mia.id, limits: years(null, null), note: "Allergic" };
  for (const question of [peanuts, oven]) {
    await give(home, home.ann, question, plain, { ...plain, exceptions: [allergy] });
  }

  await sleep(15_000);
  await returning.run("history.back()");
  await sleep(2000);

  const wrong = [];
  for (const { person, tab } of tabs) {
    await dismissNotices(tab);
    const [shown, address] = [await tab.text(), await tab.run("location.href")];
    if (shown.endsWith("Reload")) await tab.run(`document.querySelector("button.primary").click()`);
    else await tab.visit(address);
    await sleep(2000);
    const fresh = await tab.text();
    const screen = `${person.email} at ${address.replace(/[0-9a-f]{32}/g, "ID")}`;
    if (shown !== fresh && !saysOutOfDate(shown)) wrong.push(`${screen}, before a reload`);
    if (saysOutOfDate(fresh)) wrong.push(`${screen}, after a reload`);
  }

  const today = tabs[0].tab;
  if (!await becomesTrue(5, async () => /No\n2\nEat peanut.*Allergic/s.test(await today.text()))) {
    wrong.push("Today doesn't have Mia's exception");
  }

  await server.stop();
  return wrong;
}

try {
  const workingTree = "git ls-files -co --exclude-standard | tar -c -T -";
  const current = build("current", workingTree);
  const upgrades = releases.map(it => [it, build(it, `git archive ${it}`), current]);

  // This release will be an earlier one too, once any screen has changed.
  const next = build("next", workingTree, folder => {
    const screen = join(folder, "site/src/today_screen.stet");
    writeFileSync(screen, readFileSync(screen, "utf8").replace('"Print"', '"Print this"'));
  });

  for (const [name, older, newer] of [...upgrades, ["this release", current, next]]) {
    await withChromium(async browser => {
      const wrong = await upgrade(browser, older, newer);
      console.log(`From ${name}: ${wrong.length === 0 ? "passed" : "failed"}`);
      for (const screen of wrong) console.log(`  ${screen}`);
      if (wrong.length > 0) process.exitCode = 1;
    });
  }
} finally {
  rmSync(scratch, { recursive: true });
}
