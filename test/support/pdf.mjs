// Reads just enough of what Chromium prints to tell what's on each sheet.
import { inflateSync } from "node:zlib"

// Gives each sheet's words, with no spaces, and how many pictures it has. Those that lie hidden
// behind a dialog count too.
export async function print(tab, options = {}) {
  await tab.until(() => document.getAnimations().length === 0)
  const pdf = Buffer.from((await tab.send("Page.printToPDF", options)).data, "base64").toString("latin1")
  const objects = new Map([...pdf.matchAll(/^(\d+) 0 obj\n(.*?)\nendobj$/gms)].map(([, id, body]) => [id, body]))
  const referred = (body, name) => objects.get(body.match(`/${name} (\\d+) 0 R`)[1])

  return [...objects.values()].filter(body => body.startsWith("<</Type /Page\n")).map(sheet => {
    const drawing = stream(referred(sheet, "Contents"))
    let words = "", letters
    for (const [, font, glyphs] of drawing.matchAll(/\/(F\d+) [\d.]+ Tf|<([0-9A-F]+)> Tj/g)) {
      if (font) letters = lettersOf(stream(referred(referred(sheet, font), "ToUnicode")))
      else words += glyphs.match(/.{4}/g).map(glyph => letters.get(parseInt(glyph, 16)) ?? "").join("")
    }

    const drawn = [...drawing.matchAll(/\/(X\d+) Do/g)].map(([, name]) => referred(sheet, name))
    return { words: words.replaceAll(" ", ""), pictures: drawn.filter(body => body.includes("/Subtype /Image")).length }
  })
}

function stream(body) {
  const start = body.indexOf("stream\n"), contents = body.slice(start + "stream\n".length)
  if (!body.slice(0, start).includes("/FlateDecode")) return contents
  return inflateSync(Buffer.from(contents, "latin1")).toString("latin1")
}

// A font's table of the letter that each glyph stands for.
function lettersOf(table) {
  const letters = new Map()
  for (const [, ...codes] of table.matchAll(/^<(\w{4})> (?:<(\w{4})> )?<(\w{4})>$/gm)) {
    const [first, last, letter] = codes.map(code => parseInt(code ?? codes[0], 16))
    for (let glyph = first; glyph <= last; glyph++) letters.set(glyph, String.fromCharCode(letter + glyph - first))
  }
  return letters
}
