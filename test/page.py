"""The page's colours, and the ways round it, that several of the scripts need."""

BLACK, WHITE, NIGHT = "rgb(0, 0, 0)", "rgb(255, 255, 255)", "rgb(13, 20, 36)"
LIT_LAMP = "rgb(255, 251, 234)"
PATCH_PINK, CAPTION_PINK = "rgb(255, 92, 138)", "rgb(255, 143, 174)"


def enter_scheme(tab, name, main, others):
    """Fills in the form for a new scheme, and leaves it open."""
    tab.click("[role=tab]", "Lanterns")
    tab.click("button", "Add a scheme")
    tab.click("dialog [name=name]")
    tab.call("Input.insertText", text=name)
    tab.enter("Main lantern", main)
    for number, lantern in others.items():
        tab.enter(f"Lantern on column {number}", lantern)


def tour(tab, sections):
    """Stops in a scheme's form, and then in each section with that scheme saved and a lamp out."""
    tab.open_afresh()
    enter_scheme(tab, "Mix", "Dunlin", {3: "Bittern"})
    yield "a scheme's form"
    tab.click("dialog button", "Save")
    tab.click("[role=tab]", "Compare")
    tab.enter("Failed lamp", "Lamp 3 out")
    for section in sections:
        tab.click("[role=tab]", section)
        yield section
