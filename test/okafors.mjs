// Starts a built server, and gives it the family that the scenes have in src/household.tests.
import { spawn } from "node:child_process";
import { randomUUID } from "node:crypto";
import { resolve } from "node:path";
import { becomesTrue } from "./chromium.mjs";

// A later call with the same port and folder is an upgrade, or a restart.
export async function startServer(program, port, folder) {
  const env = { PORT: port, DATA: folder, SMTP: "log", MAIL_FROM: "app@example.com" };
  const child = spawn(resolve(program), [], { env, stdio: ["ignore", "pipe", "pipe"] });
  const ended = new Promise(done => child.on("close", done));
  const server = {
    site: `http://127.0.0.1:${port}`,
    log: "",
    stop: () => (child.kill(), ended),
  };

  process.on("exit", () => child.kill());
  for (const stream of [child.stdout, child.stderr]) stream.on("data", it => server.log += it);
  if (!await becomesTrue(30, () => server.log.includes(`ready ${port}`))) {
    throw new Error(`The server didn't start:\n${server.log}`);
  }

  return server;
}

async function post(site, cookie, path, body) {
  const reply = await fetch(`${site}/_calls/${path}`, {
    method: "POST",
    headers: { "content-type": "application/json", "idempotency-key": randomUUID(), cookie },
    body: JSON.stringify(body),
  });

  if (!reply.ok) throw new Error(`${path}: ${await reply.text()}`);
  return reply;
}

async function joined(server, name) {
  const details = { name, email: `${name.toLowerCase()}@example.com`, password: "a-password" };
  await post(server.site, "", "account/join", details);
  const mailed = new RegExp(`"${details.email}": "Your code to join"\\nmail: +(\\S+)\\n`);
  await becomesTrue(30, () => mailed.test(server.log));
  const code = server.log.match(mailed)[1];
  const reply = await post(server.site, "", "account/join", { ...details, code });
  const cookies = reply.headers.getSetCookie().map(it => it.split(";")[0]);
  const send = async (path, body = {}) =>
    (await post(server.site, cookies.join("; "), path, body)).json();

  return { site: server.site, email: details.email, cookies, send };
}

// Mia is six, and Leo is three.
export async function okafors(server) {
  const ann = await joined(server, "Ann");
  const tom = await joined(server, "Tom");
  const nia = await joined(server, "Nia");
  const family_id = await ann.send("families/start", { name: "The Okafors", zone: "UTC" });
  for (const [name, age] of [["Mia", 6], ["Leo", 3]]) {
    const typed = { name, born: `${new Date().getUTCFullYear() - age}-01-01` };
    await ann.send("children/add", { family_id, typed });
  }

  for (const [person, role] of [[tom, "parent"], [nia, "nanny"]]) {
    await ann.send("invitations/send", { family_id, to: person.email, role });
    const [seen] = await person.send("invitations/received");
    await person.send("invitations/accept", { seen });
  }

  const [mia, leo] = await ann.send("children/list", { family_id });
  return { family_id, book: `/books/${family_id}`, ann, tom, nia, mia, leo };
}

// An age is in years, and null is never.
export function years(withAdult, alone) {
  const limit = age => age === null ? "never" : `${age * 12}`;
  return { with_adult: limit(withAdult), alone: limit(alone) };
}

export async function addQuestion(home, wording) {
  const details = { wording, topic: "other" };
  const id = await home.nia.send("questions/add", { family_id: home.family_id, details });
  return { id, wording };
}

export function give(home, parent, question, was, now) {
  const change = { was, now };
  return parent.send("answers/give", { family_id: home.family_id, seen: question, change });
}

// Adds a question, to which Ann and Tom give the same answer.
export async function settle(home, wording, answer) {
  const question = await addQuestion(home, wording);
  for (const parent of [home.ann, home.tom]) await give(home, parent, question, null, answer);
  return question;
}
