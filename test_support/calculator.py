"""How the Python models in test/ are compared with the optimized build, through calculator.stet.
It does no arithmetic, so each model still stands alone."""
import os
import subprocess
import tempfile
from decimal import Decimal


def any_precision(rng):
    """Favors the greatest precision, for the reason that samples.tests gives."""
    return min(rng.randint(1, 24), 18)


def exponent_of(number):
    return number.as_tuple().exponent


def answer_of(number, is_inexact):
    """Puts a model's figure and flag in the form that's compared. We have no negative zero."""
    return (number.copy_abs() if number == 0 else number).as_tuple(), is_inexact


def printed(number):
    """Only a number that stops short of the units has an exponent."""
    return f"{number:e}".replace("+", "") if exponent_of(number) > 0 else f"{number:f}"


def ask(questions):
    # Scripts run side by side, so each builds a calculator of its own.
    os.makedirs("tmp", exist_ok=True)
    with tempfile.TemporaryDirectory(dir="tmp") as folder:
        program = f"{folder}/calculator"
        subprocess.run(["stet", "build", "test_support/calculator.stet", "-o", program], check=True)
        lines = "".join(f"{question}\n" for question in questions)
        return subprocess.check_output([program], input=lines, text=True).splitlines()


def compare(cases, question, expected):
    """For a case's values, `question` gives the calculator's line, and `expected` gives the name of
    a problem or an `answer_of`."""
    answers = ask(question(*case) for case in cases)
    assert len(answers) == len(cases)

    for case, answer in zip(cases, answers):
        found = answer
        if " " in answer:
            figure, flag = answer.split()
            assert figure == printed(Decimal(figure)), (case, answer)
            found = Decimal(figure).as_tuple(), flag == "true"
        assert found == expected(*case), (case, answer, expected(*case))
