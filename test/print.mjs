#!/usr/bin/env node
// Prints Today, and reads each sheet as someone would who had only that one. It's a script because
// a scene's page isn't split into sheets.
import { mkdtempSync, rmSync } from "node:fs";
import { tmpdir } from "node:os";
import { join } from "node:path";
import { withChromium } from "./chromium.mjs";
import { okafors, settle, startServer, years } from "./okafors.mjs";
import { sheetsOf } from "./pdf.mjs";

// In inches.
const papers = { A4: [8.27, 11.69], Letter: [8.5, 11] };

// Ages that give Mia each answer.
const answers = {
  "Yes, even alone": years(1, 3),
  "No": years(null, null),
};

// A question begins with a word such as "Q12", which no other text does.
async function addUnder(home, book, answer) {
  const word = `Q${book.size + 1}`;
  await settle(home, `${word} in the park`, { limits: answers[answer] });
  book.set(word, answer);
}

// A question's answer is the one beside it, or else the last heading before it on that sheet.
function readAnswers(sheet, middle) {
  const column = run => run.x < middle ? 0 : 1;
  const inOrder = sheet.toSorted((a, b) => column(a) - column(b) || a.y - b.y);
  const labels = inOrder.filter(it => it.text.trim() in answers);
  const isBeside = (a, b) => column(a) === column(b) && Math.abs(a.y - b.y) < 5;
  return inOrder.filter(it => /^Q\d+/.test(it.text)).map(question => {
    const label = labels.find(it => isBeside(it, question))
      ?? labels.findLast(it => inOrder.indexOf(it) < inOrder.indexOf(question));
    return { word: question.text.match(/^Q\d+/)[0], answer: label?.text.trim() };
  });
}

async function checkPrint(tab, book, paper, name) {
  const [paperWidth, paperHeight] = papers[paper];
  const { data } = await tab.send("Page.printToPDF", { paperWidth, paperHeight });
  const pdf = Buffer.from(data, "base64");
  const fail = problem => {
    console.log(`${name}, on ${paper}: ${problem}`);
    process.exitCode = 1;
  };

  const date = await tab.run(`document.querySelector("main hgroup p").innerText`);
  const sheets = sheetsOf(pdf), printed = [];
  for (const [i, sheet] of sheets.entries()) {
    const text = sheet.map(it => it.text).join("");
    const read = readAnswers(sheet, paperWidth * 72 / 2);
    const unclear = read.filter(it => it.answer !== book.get(it.word));
    if (!text.includes("May Mia") || !text.includes(date)) fail(`sheet ${i + 1} has no name or date`);
    if (read.length === 0) fail(`sheet ${i + 1} has no question`);
    if (unclear.length > 0) fail(`sheet ${i + 1} doesn't answer ${unclear.length} of its questions`);
    printed.push(...read.map(it => it.word));
  }

  if (`${printed.toSorted()}` !== `${[...book.keys()].sort()}`) fail("a question isn't printed once");
  if (book.size <= 6 && sheets.length > 1) fail("it takes more than one sheet");
}

async function printGrowingBook(browser, home) {
  const book = new Map();
  await addUnder(home, book, "No");
  const tab = await browser.openTab(home.nia, home.book);
  for (const count of [5, 17, 20, 25, 60]) {
    while (book.size <= count) await addUnder(home, book, "Yes, even alone");
    await tab.visit(home.nia.site + home.book);
    for (const paper in papers) await checkPrint(tab, book, paper, `${count} under Yes`);
  }
}

const folder = mkdtempSync(join(tmpdir(), "print-"));
const server = await startServer(process.env.PROGRAM, process.env.PORT, join(folder, "data"));
try {
  const home = await okafors(server);
  await withChromium(browser => printGrowingBook(browser, home));
} finally {
  await server.stop();
  rmSync(folder, { recursive: true });
}
