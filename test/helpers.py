"""What the Python scripts share. Each model keeps its own rules."""


def kilograms(grams):
    return f"{'-' if grams < 0 else ''}{abs(grams) // 1000}.{abs(grams) % 1000:03}"


def write(name, lines):
    with open(name, "w") as file:
        file.writelines(f"{line}\n" for line in lines)
