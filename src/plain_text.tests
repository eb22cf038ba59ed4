import ./file_format
import ./samples { bread, bread_sources, example, sample_essay }

test "plain text has the essay, its numbered notes and the sources that they cite" {
  paper = sample_essay("Riots[<b79>] had rules.[<b80>][]\n\n\n[See <a5>]So did sects.[<b>]\n")
  expect plain_text(paper) == """
    Riots[1] had rules.[2]

    [3]So did sects.[4]

    Notes

    1. E. P. Thompson, “The Moral Economy,” Past & Present 50 (1971): 79.
    2. Ibid., 80.
    3. See Christopher Hill, The World Turned Upside Down: Radical Ideas (London: Temple Smith, 1972), 5.
    4. Thompson, “Moral Economy.”

    Bibliography

    Hill, Christopher. The World Turned Upside Down: Radical Ideas. London: Temple Smith, 1972.
    Thompson, E. P. “The Moral Economy.” Past & Present 50 (1971): 76–136.

    """
}

test "the example, which was saved before there were styles, has the same plain text as then" {
  expect plain_text(file_format.decode(example)) == """
    Food riots in eighteenth-century England were once explained as the simple reflex of hunger. Thompson argued instead that the crowd believed itself to be defending traditional rights.[1] He called that body of belief a moral economy.[2]

    The argument grew out of his earlier history of the working class, which set out to rescue its subjects from the condescension of posterity.[3] Others were then asking who had made up the crowd.[4]

    By the end of the French wars the older view of the market had few defenders left in authority.[5]

    Notes

    1. E. P. Thompson, “The Moral Economy of the English Crowd in the Eighteenth Century,” Past & Present 50 (1971): 78.
    2. Ibid., 79.
    3. E. P. Thompson, The Making of the English Working Class (London: Gollancz, 1963), 12.
    4. See George Rudé, The Crowd in History (New York: Wiley, 1964); and compare Thompson, Making, chap. 3.
    5. Thompson, “Moral Economy,” 129–31.

    Bibliography

    Rudé, George. The Crowd in History. New York: Wiley, 1964.
    Thompson, E. P. The Making of the English Working Class. London: Gollancz, 1963.
    Thompson, E. P. “The Moral Economy of the English Crowd in the Eighteenth Century.” Past & Present 50 (1971): 76–136.

    """
}

test "there's no heading with nothing under it" {
  expect plain_text(sample_essay("")) == ""
  expect plain_text(sample_essay("A")) == "A\n"
  expect plain_text(sample_essay("A[b]")) == "A[1]\n\nNotes\n\n1. b\n"
  expect not rich_text(sample_essay("A[b]")).contains("Bibliography")
}

test "plain text underlines a title and a heading, and sets in a quotation" {
  expect plain_text(sample_essay(bread, bread_sources)).cut_text("\n\nBibliography").0 == """
    Bread
    =====

    He wrote:

        Riots had rules.[1]

    So they did.

    Crowds[2]
    ---------

    Rudé agreed.[3]

    Notes

    1. E. P. Thompson, The Making of the English Working Class (London: Gollancz, 1963), 12.
    2. Ibid., 13.
    3. George Rudé, The Crowd in History (New York: Wiley, 1964), 5.
    """
}

test "an accent doesn't lengthen an underline, however it's typed" {
  name = each("Rudé", "Rude\u{301}")
  expect plain_text(sample_essay("# {name}")) == "{name}\n====\n"
}
