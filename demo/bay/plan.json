{
  "bay": {
    "width": 1200,
    "height": 1800
  },
  "last_week": [
    {
      "fitting": {
        "level": 100,
        "depth": 450,
        "max_kilograms": 80
      },
      "blocks": [
        {
          "code": "1001",
          "facings": 2
        },
        {
          "code": "1002",
          "facings": 1
        },
        {
          "code": "1003",
          "facings": 2
        },
        {
          "code": "1004",
          "facings": 2
        }
      ]
    },
    {
      "fitting": {
        "level": 500,
        "depth": 450,
        "max_kilograms": 80
      },
      "blocks": [
        {
          "code": "1005",
          "facings": 2
        },
        {
          "code": "2001",
          "facings": 2
        },
        {
          "code": "2002",
          "facings": 2
        },
        {
          "code": "2003",
          "facings": 2
        },
        {
          "code": "2004",
          "facings": 3
        }
      ]
    },
    {
      "fitting": {
        "level": 850,
        "depth": 450,
        "max_kilograms": 80
      },
      "blocks": [
        {
          "code": "3001",
          "facings": 3
        },
        {
          "code": "3002",
          "facings": 3
        },
        {
          "code": "3003",
          "facings": 3
        },
        {
          "code": "3004",
          "facings": 2
        },
        {
          "code": "3005",
          "facings": 3
        }
      ]
    },
    {
      "fitting": {
        "level": 1200,
        "depth": 450,
        "max_kilograms": 80
      },
      "blocks": [
        {
          "code": "4001",
          "facings": 1
        },
        {
          "code": "4002",
          "facings": 2
        },
        {
          "code": "4003",
          "facings": 2
        },
        {
          "code": "4004",
          "facings": 3
        }
      ]
    },
    {
      "fitting": {
        "level": 1550,
        "depth": 450,
        "max_kilograms": 80
      },
      "blocks": [
        {
          "code": "5001",
          "facings": 3
        },
        {
          "code": "5002",
          "facings": 3
        },
        {
          "code": "5003",
          "facings": 3
        },
        {
          "code": "5004",
          "facings": 3
        }
      ]
    }
  ],
  "last_packages": {
    "1001": {
      "width": 230,
      "height": 340,
      "depth": 130,
      "grams": 5020,
      "max_stack": 1
    },
    "1002": {
      "width": 150,
      "height": 250,
      "depth": 110,
      "grams": 2520,
      "max_stack": 1
    },
    "1003": {
      "width": 150,
      "height": 230,
      "depth": 105,
      "grams": 2510,
      "max_stack": 1
    },
    "1004": {
      "width": 125,
      "height": 200,
      "depth": 65,
      "grams": 1010,
      "max_stack": 1
    },
    "1005": {
      "width": 170,
      "height": 260,
      "depth": 70,
      "grams": 2010,
      "max_stack": 1
    },
    "2001": {
      "width": 115,
      "height": 290,
      "depth": 110,
      "grams": 1900,
      "max_stack": 1
    },
    "2002": {
      "width": 75,
      "height": 250,
      "depth": 75,
      "grams": 790,
      "max_stack": 1
    },
    "2003": {
      "width": 80,
      "height": 240,
      "depth": 70,
      "grams": 820,
      "max_stack": 1
    },
    "2004": {
      "width": 70,
      "height": 210,
      "depth": 70,
      "grams": 740,
      "max_stack": 1
    },
    "3001": {
      "width": 75,
      "height": 112,
      "depth": 75,
      "grams": 460,
      "max_stack": 2
    },
    "3002": {
      "width": 75,
      "height": 112,
      "depth": 75,
      "grams": 470,
      "max_stack": 2
    },
    "3003": {
      "width": 75,
      "height": 112,
      "depth": 75,
      "grams": 470,
      "max_stack": 2
    },
    "3004": {
      "width": 95,
      "height": 85,
      "depth": 65,
      "grams": 350,
      "max_stack": 2
    },
    "3005": {
      "width": 75,
      "height": 100,
      "depth": 75,
      "grams": 500,
      "max_stack": 2
    },
    "4001": {
      "width": 150,
      "height": 85,
      "depth": 80,
      "grams": 230,
      "max_stack": null
    },
    "4002": {
      "width": 130,
      "height": 190,
      "depth": 130,
      "grams": 900,
      "max_stack": 1
    },
    "4003": {
      "width": 140,
      "height": 220,
      "depth": 85,
      "grams": 550,
      "max_stack": 1
    },
    "4004": {
      "width": 130,
      "height": 200,
      "depth": 75,
      "grams": 790,
      "max_stack": 1
    },
    "5001": {
      "width": 80,
      "height": 120,
      "depth": 80,
      "grams": 440,
      "max_stack": 2
    },
    "5002": {
      "width": 80,
      "height": 115,
      "depth": 35,
      "grams": 115,
      "max_stack": 1
    },
    "5003": {
      "width": 55,
      "height": 150,
      "depth": 55,
      "grams": 260,
      "max_stack": 1
    },
    "5004": {
      "width": 110,
      "height": 160,
      "depth": 110,
      "grams": 560,
      "max_stack": 1
    }
  },
  "this_week": [
    {
      "fitting": {
        "level": 100,
        "depth": 450,
        "max_kilograms": 80
      },
      "blocks": [
        {
          "code": "1001",
          "facings": 2
        },
        {
          "code": "1002",
          "facings": 1
        },
        {
          "code": "1003",
          "facings": 2
        },
        {
          "code": "1004",
          "facings": 2
        }
      ]
    },
    {
      "fitting": {
        "level": 500,
        "depth": 450,
        "max_kilograms": 80
      },
      "blocks": [
        {
          "code": "1005",
          "facings": 2
        },
        {
          "code": "2001",
          "facings": 2
        },
        {
          "code": "2002",
          "facings": 2
        },
        {
          "code": "2003",
          "facings": 2
        },
        {
          "code": "2004",
          "facings": 3
        }
      ]
    },
    {
      "fitting": {
        "level": 850,
        "depth": 450,
        "max_kilograms": 80
      },
      "blocks": [
        {
          "code": "3001",
          "facings": 3
        },
        {
          "code": "3002",
          "facings": 3
        },
        {
          "code": "3003",
          "facings": 3
        },
        {
          "code": "3004",
          "facings": 2
        },
        {
          "code": "3005",
          "facings": 3
        }
      ]
    },
    {
      "fitting": {
        "level": 1200,
        "depth": 450,
        "max_kilograms": 80
      },
      "blocks": [
        {
          "code": "4001",
          "facings": 1
        },
        {
          "code": "4002",
          "facings": 2
        },
        {
          "code": "4003",
          "facings": 2
        },
        {
          "code": "4004",
          "facings": 3
        }
      ]
    },
    {
      "fitting": {
        "level": 1575,
        "depth": 450,
        "max_kilograms": 80
      },
      "blocks": [
        {
          "code": "5001",
          "facings": 3
        },
        {
          "code": "5002",
          "facings": 3
        },
        {
          "code": "5003",
          "facings": 3
        },
        {
          "code": "5004",
          "facings": 2
        },
        {
          "code": "5005",
          "facings": 1
        }
      ]
    }
  ]
}
