// Reads the text of a PDF that Chromium has printed. It knows only what Chromium writes.
import { inflateSync } from "node:zlib";

// Gives each sheet's runs of text, as { text, x, y }, in points from its top left.
export function sheetsOf(pdf) {
  const file = pdf.toString("latin1");
  const start = number => file.indexOf(`\n${number} 0 obj\n`);
  const object = number => file.slice(start(number), file.indexOf("endobj", start(number)));
  const linked = (from, name) => from.match(new RegExp(`/${name} (\\d+) 0 R`))[1];
  const stream = number => {
    const from = file.indexOf("stream\n", start(number)) + "stream\n".length;
    const size = Number(object(number).match(/\/Length (\d+)/)[1]);
    const bytes = pdf.subarray(from, from + size);
    const isCompressed = object(number).includes("/FlateDecode");
    return (isCompressed ? inflateSync(bytes) : bytes).toString("latin1");
  };

  const pages = [...file.matchAll(/\n(\d+) 0 obj\n<<\/Type \/Page\n/g)].map(it => object(it[1]));
  return pages.map(page => {
    const height = Number(page.match(/\/MediaBox \[0 0 \S+ (\S+)\]/)[1]);
    const font = name => characters(stream(linked(object(linked(page, name)), "ToUnicode")));
    return runs(stream(linked(page, "Contents")), font).map(it => ({ ...it, y: height - it.y }));
  });
}

// Gives the text that each of a font's glyphs stands for, by its code in hex.
function characters(table) {
  const found = new Map();
  const entries = table.slice(table.indexOf("endcodespacerange"));
  for (const [, first, last, code] of entries.matchAll(/^<(\w+)> (?:<(\w+)> )?<(\w+)>$/gm)) {
    const units = code.match(/..../g).map(it => parseInt(it, 16));
    for (let i = 0; i <= parseInt(last ?? first, 16) - parseInt(first, 16); i++) {
      const glyph = (parseInt(first, 16) + i).toString(16).padStart(first.length, "0");
      found.set(glyph.toUpperCase(), String.fromCharCode(units[0] + i, ...units.slice(1)));
    }
  }

  return found;
}

// Text is only ever scaled and moved, so a transform is four numbers.
function runs(content, font) {
  const found = [], transforms = [{ scaleX: 1, scaleY: 1, x: 0, y: 0 }];
  let glyphs;
  for (const line of content.split("\n")) {
    const words = line.trim().split(" "), operator = words.at(-1), now = transforms.at(-1);
    const [a, , , d, e, f] = words.map(Number);
    const place = { x: now.x + now.scaleX * e, y: now.y + now.scaleY * f };
    const scale = { scaleX: now.scaleX * a, scaleY: now.scaleY * d };
    if (operator === "q") transforms.push({ ...now });
    if (operator === "Q") transforms.pop();
    if (operator === "cm") Object.assign(now, place, scale);
    if (operator === "Tf") glyphs = font(words[0].slice(1));
    if (operator === "Tm") found.push({ text: "", ...place });
    for (const [, codes] of line.matchAll(/<(\w+)> Tj/g)) {
      const [{ length }] = glyphs.keys();
      const each = codes.match(new RegExp(`.{${length}}`, "g"));
      found.at(-1).text += each.map(it => glyphs.get(it)).join("").normalize("NFKC");
    }
  }

  return found;
}
