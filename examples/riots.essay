{
  "paragraphs": [
    [
      {
        "text": "Food riots in eighteenth-century England were once explained as the simple reflex of hunger. Thompson argued instead that the crowd believed itself to be defending traditional rights."
      },
      {
        "note": [
          {
            "cite": {
              "source": 0,
              "pages": "78"
            }
          }
        ]
      },
      {
        "text": " He called that body of belief a moral economy."
      },
      {
        "note": [
          {
            "cite": {
              "source": 0,
              "pages": "79"
            }
          }
        ]
      }
    ],
    [
      {
        "text": "The argument grew out of his earlier history of the working class, which set out to rescue its subjects from the condescension of posterity."
      },
      {
        "note": [
          {
            "cite": {
              "source": 1,
              "pages": "12"
            }
          }
        ]
      },
      {
        "text": " Others were then asking who had made up the crowd."
      },
      {
        "note": [
          {
            "text": "See "
          },
          {
            "cite": {
              "source": 2,
              "pages": ""
            }
          },
          {
            "text": "; and compare "
          },
          {
            "cite": {
              "source": 1,
              "pages": "chap. 3"
            }
          },
          {
            "text": "."
          }
        ]
      }
    ],
    [
      {
        "text": "By the end of the French wars the older view of the market had few defenders left in authority."
      },
      {
        "note": [
          {
            "cite": {
              "source": 0,
              "pages": "129–31"
            }
          }
        ]
      }
    ]
  ],
  "sources": [
    {
      "kind": "article",
      "authors": "E. P. Thompson",
      "title": "The Moral Economy of the English Crowd in the Eighteenth Century",
      "short_title": "Moral Economy",
      "found_in": "Past & Present",
      "volume": "50",
      "date": "1971",
      "pages": "76–136"
    },
    {
      "authors": "E. P. Thompson",
      "title": "The Making of the English Working Class",
      "short_title": "Making",
      "place": "London",
      "publisher": "Gollancz",
      "date": "1963"
    },
    {
      "authors": "George Rudé",
      "title": "The Crowd in History",
      "place": "New York",
      "publisher": "Wiley",
      "date": "1964"
    },
    {
      "authors": "E. H. Carr",
      "title": "What Is History?",
      "place": "London",
      "publisher": "Macmillan",
      "date": "1961"
    }
  ]
}
