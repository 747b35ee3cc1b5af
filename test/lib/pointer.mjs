// Draws on the ceiling.

// Drags the mouse through these places and steps, and returns a function that lets go.
export async function drag(tab, path) {
  const { x, y, width } = await tab.run(`document.querySelector("#ceiling").getBoundingClientRect().toJSON()`);
  const rings = await tab.run(`[...document.querySelectorAll(".ring")].map((it) => it.r.baseVal.value)`);
  const mouse = (type, [place, step]) => {
    const [angle, radius] = [(2 * Math.PI * (place + 0.5)) / 32, (rings[step] * width) / 1000];
    const point = { x: x + width / 2 + radius * Math.sin(angle), y: y + width / 2 - radius * Math.cos(angle) };
    return tab.send("Input.dispatchMouseEvent", { type, button: "left", clickCount: 1, ...point });
  };
  await mouse("mousePressed", path[0]);
  for (const point of path.slice(1)) await mouse("mouseMoved", point);
  return () => mouse("mouseReleased", path.at(-1));
}
