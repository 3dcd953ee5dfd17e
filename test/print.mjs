#!/usr/bin/env node
// Prints Today, and reads each sheet as someone would who had only that one. It's a script because
// a scene's page isn't split into sheets.
import { mkdtempSync, rmSync } from "node:fs";
import { tmpdir } from "node:os";
import { join } from "node:path";
import { becomesTrue, withChromium } from "./chromium.mjs";
import { addQuestion, okafors, settle, startServer, years } from "./okafors.mjs";
import { sheetsOf } from "./pdf.mjs";

// In inches.
const papers = { A4: [8.27, 11.69], Letter: [8.5, 11] };

// Ages that give Mia each answer.
const answers = {
  "Yes, even alone": years(1, 3),
  "Only with an adult": years(1, 12),
  "Not yet": years(10, 12),
  "No": years(null, null),
  "Ask first": null,
};

// A question begins with a word such as "Q12", and its notes end with "N12". No other text has one.
async function addUnder(home, book, answer, { words = "in the park", note = "" } = {}) {
  const number = book.size + 1, wording = `Q${number} ${words}`, limits = answers[answer];
  if (limits) await settle(home, wording, { limits, note: note && `${note} N${number}` });
  else await addQuestion(home, wording);
  book.set(`Q${number}`, { answer, noteCount: limits && note ? 2 : 0 });
}

// A question's answer is the one beside it, or else the last heading before it on that sheet.
function readAnswers(sheet, middle) {
  const column = run => run.x < middle ? 0 : 1;
  const inOrder = sheet.toSorted((a, b) => column(a) - column(b) || a.y - b.y);
  const labels = inOrder.filter(it => it.text.trim() in answers);
  const isBeside = (label, question) => label.x > question.x && Math.abs(label.y - question.y) < 5;
  return inOrder.filter(it => /^Q\d+/.test(it.text)).map(question => {
    const label = labels.find(it => isBeside(it, question))
      ?? labels.findLast(it => inOrder.indexOf(it) < inOrder.indexOf(question));
    return { word: question.text.match(/^Q\d+/)[0], answer: label?.text.trim() };
  });
}

// Where a line wraps, the space isn't printed, and an ellipsis is read back as three dots.
const squeezed = text => text.normalize("NFKC").replaceAll(" ", "");

// A tab that only followed the changes could have the last question, and not yet its answers.
async function reopen(tab, home, book) {
  await tab.visit(home.nia.site + home.book);
  const isShown = async () => (await tab.text()).includes(`Q${book.size} `);
  if (!await becomesTrue(30, isShown)) throw new Error("Today doesn't have the last question");
}

async function checkPrint(tab, book, paper, name, mostSheets = Infinity) {
  const [paperWidth, paperHeight] = papers[paper];
  const { data } = await tab.send("Page.printToPDF", { paperWidth, paperHeight });
  const pdf = Buffer.from(data, "base64");
  const fail = problem => {
    console.log(`${name}, on ${paper}: ${problem}`);
    process.exitCode = 1;
  };

  const date = await tab.run(`document.querySelector("main hgroup p").innerText`);
  const title = await tab.run(`document.querySelector("h1").innerText`);
  if (!title.startsWith("May Mia")) fail(`it's headed ${title}`);
  const sheets = sheetsOf(pdf), printed = [];
  for (const [i, sheet] of sheets.entries()) {
    const text = sheet.map(it => it.text).join("");
    const read = readAnswers(sheet, paperWidth * 72 / 2);
    const unclear = read.filter(it => it.answer !== book.get(it.word).answer).length;
    const isHeaded = [title, date].every(it => squeezed(text).includes(squeezed(it)));
    if (!isHeaded) fail(`sheet ${i + 1} has no name or date`);
    if (read.length === 0) fail(`sheet ${i + 1} has no question`);
    if (unclear > 0) fail(`sheet ${i + 1} doesn't answer ${unclear} of its questions`);
    for (const { word } of read) {
      const notes = text.split(`${word.replace("Q", "N")}”`).length - 1;
      if (notes !== book.get(word).noteCount) fail(`sheet ${i + 1} lacks a note on ${word}`);
      printed.push(word);
    }
  }

  if (`${printed.sort()}` !== `${[...book.keys()].sort()}`) fail("a question isn't printed once");
  if (sheets.length > mostSheets) fail(`it takes ${sheets.length} sheets`);
}

async function printGrowingBook(browser, home) {
  const book = new Map();
  await addUnder(home, book, "No");
  const tab = await browser.openTab(home.nia, home.book);
  for (const count of [5, 17, 20, 25, 60]) {
    while (book.size <= count) await addUnder(home, book, "Yes, even alone");
    await reopen(tab, home, book);
    for (const paper in papers) {
      await checkPrint(tab, book, paper, `${count} under Yes`, count === 5 ? 1 : Infinity);
    }
  }
}

// Rows of every height and answer are added one at a time, so that a sheet ends in many places. For
// other books than the usual one, set SEED to another positive number.
async function printDrawnBook(browser, home) {
  let seed = Number(process.env.SEED ?? 4);
  const oneOf = choices => choices[(seed = seed * 48271 % 2147483647) % choices.length];
  const book = new Map();
  const tab = await browser.openTab(home.nia, home.book);
  while (book.size < 50) {
    await addUnder(home, book, oneOf(Object.keys(answers)), {
      words: "in the park ".repeat(oneOf([1, 1, 4, 11])).trim(),
      note: "Take care. ".repeat(oneOf([0, 0, 1, 6])).trim(),
    });

    await reopen(tab, home, book);
    for (const paper in papers) await checkPrint(tab, book, paper, `${book.size} drawn questions`);
  }
}

// Every text is as long and as wide as it may be, first for two columns and then for one.
async function printTallestRows(browser, home) {
  const { family_id, mia } = home, book = new Map();
  const change = { was: mia.details, now: { ...mia.details, name: "Mia".padEnd(60, "W") } };
  await home.ann.send("children/update", { family_id, id: mia.id, change });
  const [seen] = await home.tom.send("proposals/list", { family_id });
  await home.tom.send("proposals/agree", { family_id, seen });

  const tab = await browser.openTab(home.nia, home.book);
  for (const [answer, length] of [["Only with an adult", 37], ["Yes, even alone", 200]]) {
    const number = book.size + 1, note = ` N${number}`.padStart(length, "W");
    const exceptions = [{ child_id: mia.id, limits: answers[answer], note }];
    await settle(home, `Q${number} `.padEnd(140, "W"), { limits: answers.No, note, exceptions });
    book.set(`Q${number}`, { answer, noteCount: 4 });
    await reopen(tab, home, book);
    for (const paper in papers) await checkPrint(tab, book, paper, `notes of ${length} letters`);
  }
}

for (const printBook of [printGrowingBook, printDrawnBook, printTallestRows]) {
  const folder = mkdtempSync(join(tmpdir(), "print-"));
  const server = await startServer(process.env.PROGRAM, process.env.PORT, join(folder, "data"));
  try {
    const home = await okafors(server);
    await withChromium(browser => printBook(browser, home));
  } finally {
    await server.stop();
    rmSync(folder, { recursive: true });
  }
}
