// Where the page's letters fall on the screen.

// Gives the letters of each match in the order that they're written, with the middle of each.
// Spaces and invisible characters are left out.
export function lettersOf(tab, selector) {
  return tab.run(selector => [...document.querySelectorAll(selector)].map(element => {
    const letters = [], range = new Range(), nodes = document.createTreeWalker(element, NodeFilter.SHOW_TEXT)
    while (nodes.nextNode()) {
      for (const { 0: letter, index } of nodes.currentNode.data.matchAll(/[\p{L}\p{N}\p{P}]/gu)) {
        range.setStart(nodes.currentNode, index)
        range.setEnd(nodes.currentNode, index + letter.length)
        const box = [...range.getClientRects()].find(box => box.width > 0)
        if (box) letters.push({ letter, x: box.x + box.width / 2, y: box.y + box.height / 2 })
      }
    }
    return letters
  }), selector)
}

export const spelled = letters => letters.map(each => each.letter).join("")

// The letters as the eye meets them: line by line, and from left to right.
export const asSeen = letters => letters.toSorted((a, b) => Math.abs(a.y - b.y) < 10 ? a.x - b.x : a.y - b.y)
