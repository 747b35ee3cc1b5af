// Draws on the ceiling.

// Drags the mouse, or a "pen", through these places and steps, and returns a function that lets go.
export async function drag(tab, path, pointerType = "mouse") {
  const { x, y, width } = await tab.run(`document.querySelector("#ceiling").getBoundingClientRect().toJSON()`);
  const rings = await tab.run(`[...document.querySelectorAll(".ring")].map((it) => it.r.baseVal.value)`);
  const send = (type, [place, step]) => {
    const [angle, radius] = [(2 * Math.PI * (place + 0.5)) / 32, (rings[step] * width) / 1000];
    const point = { x: x + width / 2 + radius * Math.sin(angle), y: y + width / 2 - radius * Math.cos(angle) };
    return tab.send("Input.dispatchMouseEvent", { type, pointerType, button: "left", clickCount: 1, ...point });
  };
  await send("mousePressed", path[0]);
  for (const point of path.slice(1)) await send("mouseMoved", point);
  return () => send("mouseReleased", path.at(-1));
}
